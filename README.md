# What Survives a Cancellation

This is a planner for a university library that has to cut its journal subscriptions. It shows which years of which journals readers would lose if some contracts were canceled, and how much those years are read.

Librarians list the journals with their reading counts, and record the contracts that cover them. Anyone who is signed in can then try a cancellation, save it as a proposal, and compare it with other people's. Trying one never changes the real contracts. [NOTES.md](NOTES.md) has the detailed rules.

## Starting it
It's written in Stet, and `stet run` needs Node 22.15 or later. Run this in the project's folder:

    ADMIN_EMAIL=you@example.edu ADMIN_PASSWORD=choose-a-long-one stet run

Open the address that it prints, and sign in with that email address and password. You're now an admin, which is a librarian who also gives out roles.

Other people join as faculty members, with a code that `stet run` prints in place of mailing it. You can make them librarians under **People**, and any admin can demote or disable another. The server also starts with no settings, but then it has no librarian.

## From the sample to a comparison
These figures are for 2027. The sample is made up afresh for the year in which you load it, so in another year its reads and years will differ.

1. **Load the sample.** Press **Load a sample library**. It has eight running contracts, and a target of saving $250,000 a year.
2. **Get a forecast.** Tick **Meridian Complete**. Canceling it saves $312,000 a year, and loses 51 journal years, which are read 2,351 times a year. New issues stop for 7 journals.
3. **See why.** The chart has a row for each journal. Press **Cell Signaling Reports**, which keeps 2012–2026 by Meridian Complete's permanent rights, and loses 1998–2011, 2027 and its new issues. Then press **Close**.
4. **Save a proposal.** Press **Save as a proposal**, give it the title "One big cut", and press **Save**. Colleagues will see it with your name and email address, unless you untick the box to keep it as a private draft.
5. **Save another.** Press **Planner**, and tick **Academic Gateway**, **Chemical Society Package**, **Halden Social Sciences** and **Heritage Archive**. That saves $260,700 and loses 10,919 reads. Save it as "Four small cuts".
6. **Compare them.** Press **Proposals**. "One big cut" meets the target with least loss, and "Four small cuts" is marked Outdone, since it saves less and loses more. Tick both, and press **Compare two** to see where they differ, journal by journal.
7. **Look ahead.** Choose 2032 under **Year**. "One big cut" then loses an estimated 9,683 reads a year, and "Four small cuts" loses 20,198.

## Using your own library
Press **Remove the sample** in the planner. Add your journals and their counts under **Journals**. Under **Contracts**, set the savings target, and record each contract with its titles, years, embargoes and permanent rights. You can type these in or import CSV files, and each import's dialog lists its columns. When the year's invoices are paid, **Add a year of rights** extends many contracts' rights at once.

You can look up to ten years ahead, on the screens and in the forecast's download. A later year assumes that the ticked contracts are canceled now, and that the other running ones are renewed unchanged. Embargoes move with the year, while permanent rights and fixed last years stay as they're recorded.

A later year's reads are estimates. Looking N years ahead, each year has the count recorded for the year N before it, or no reads if there's none. So a journal that began in 2022 gets no reads for 2022–2024 when you look from 2027 to 2030, and one that has ceased runs out of reads in the same way.

## Limits
**A library has room for 250,000 entries.** A journal takes 1, each row of a contract's titles takes 1, and a contract takes 100. A change that would pass the limit is refused whole.

**The server keeps the library in memory,** and refuses a change that won't fit. 55,000 journals with a count for every year since 1950 need 1 GB, and their planner answers in about 0.15 s. The heaviest library that's allowed has 249,900 journals with every count since 1665. It needs 16 GB, and takes about 2 s. A later year takes up to twice as long.

**An import can be up to 10 MB,** even if it's one of the app's own downloads. With a journal from 1665, the journal list's download passes that at about 25,000 journals. Split a larger file into parts that each begin with the headings, or leave out the journal list's unchanged columns, apart from Title. Keep all of a title's rows in one part, since a later part replaces them. Each part is saved whole or not at all.

**An import reads `'=Sum` as =Sum, and `'007` as 007.** A download puts an apostrophe before what a spreadsheet would run as a formula or turn into a number, even after a comma or a semicolon. An import drops one only if a download would have written that very cell, so `'70s film` keeps its own. For a title that really is '=Sum, double the apostrophe.

There are some smaller limits too:
- The comparison has your own proposals, and the newest 200 that other people with enabled accounts have shared.
- Four people who each stall three downloads can keep everyone else from downloading.
- Removing a title from a contract forgets its permanent rights.
- Importing an old download overwrites newer counts.
- A title that's imported with a doubled or no-break space between its words becomes a second journal.
- A sample journal that outlasts the sample keeps its made-up counts.
- Only a proposal's own screen says that a ticked contract has ended.
- A refused year of rights isn't reported if its list was closed after Confirm.
- A title's edit form closes if a colleague's change moves its row to another page.

## What's proved, and what's only tested
These are the main things that are proved of what the server saves and answers:
- Only a librarian or an admin changes the journals, the contracts or the target. Only its author changes a proposal, and doing so changes none of those.
- No change saves rights to a year that hasn't begun, rights on an embargoed row, a count outside its journal's years, or a row for a journal that isn't listed.
- A year is called lost exactly when the library would otherwise hold it, and no remaining contract or permanent right covers it. Each kept year names a contract that covers it, and canceling more never brings a year back.
- The savings, the years and reads lost, and the number of journals in the warning about counts are exact for the chosen year. That no journal is counted twice is checked on every call.
- Looking ahead shows the years that will be kept and lost when that year comes, if nothing changes.
- The comparison has your own proposals and the newest 200 shared ones, as above. It calls one outdone exactly when another there is better on savings or lost reads, and no worse on the other. "Newest" goes by ids, and that those follow the order of creation is only tested.
- Looking up or listing proposals gives the same answer whether or not someone else has a draft. That no whole reply hints at a draft is only tested, and how long a reply takes isn't checked at all.
- Adding a year of rights gives each ticked contract exactly one year, or else changes nothing and says why.

**Everything on the page is only tested.** So are imports, accounts, searching, sorting and paging, whether a chart or a download has every journal, and passing the chosen year and ticks from an address to the proved code. The limit on a library's size is checked on each save, and scripts try every screen's data on full libraries. The proofs trust Stet's store, don't cover data that another release saved, and don't rule out a panic, or running out of time or memory.

    stet prove --thorough             # proves the claims, which --list-claims prints in full
    stet test --thorough --scripts    # runs the tests, and the scripts in test/, which need Python 3

Neither runs slow/heaviest_libraries.py, whose first lines say how to run it.

## Finding your way in the code
The server is in src/. Start with catalog.stet and state.stet for the data, survival.stet for the main rule, and meaning.stet for what each figure means. The page starts in site/src/app.stet, and both sides use share/. [AGENTS.md](AGENTS.md) has advice on making a change.

Tables, dialogs, toasts, tooltips, icons and the journal picker are Stet's own parts. It has none for charts, so those are plain HTML. `uploads` is left out, since an import is one file that isn't kept, and so is data_table's `grid`, since a journal's counts are one record and not rows. The list for adding a year has ticks of its own, since `selectable` can't rule a row out. People keeps the starter's list.

## Putting it online
Stet's pages are experimental, and `stet doc KNOWN.pages` lists their known bugs.

For a hosting service, run `stet release --verify --target x86_64-linux-gnu` and then `stet deploy docker`, which adds a Dockerfile and out/backup. Ship everything in out/, and give it these settings. `stet doc DEPLOY BACKUPS` has the rest.
- HOST=0.0.0.0 serves other machines, and PORT is 8080 by default. HOSTS lists the names that people call it by, separated by commas, such as notes.example.com or a router's nas.lan or nas.fritz.box. The server refuses any other, apart from an address or a local name such as localhost.
- STET_BEHIND_PROXY=https says that a proxy in front of it handles TLS. With no proxy, as on a local network, set it to `none`. Passwords and cookies then travel unencrypted.
- DATA is the folder that it saves in, which has to be on a disk that lasts. After the first start, set DATA_THERE=1, so that it won't start empty if that disk is missing. Back it up with `out/backup --from FOLDER --to NEW_FOLDER`, and never with cp.
- STET_MEMORY, such as 1G, is the most memory that it uses. Without it, that's all that the container or the machine has.
- ADMIN_EMAIL and ADMIN_PASSWORD add an admin. Use an address that's yours, since its mail can reset the password. If no admin can sign in, a new address adds another.
- SMTP is the mail relay's HOST:PORT, and SMTP_LOGIN is user:password@HOST if it needs a login. MAIL_FROM is the sender's address, and SITE_URL is where a mail's links lead.
- JOIN_DOMAIN, such as example.edu, lets only addresses there and in its subdomains join without an invitation. Without it, anyone who can reach the server can join and see the prices.
