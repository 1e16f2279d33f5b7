# What Survives a Cancellation

A university library's planner. It shows which years of which journals would be lost if some subscriptions were canceled.

- **Librarians** list journals with their reading counts, and record contracts with their titles, years, embargoes and permanent rights. They can type these in or import spreadsheets, and they set a savings target. When invoices are paid, **Add a year of rights**, on the Contracts screen, extends many contracts' permanent rights at once.
- **Anyone who is signed in** ticks contracts in the planner, and gets a chart of each journal's years, kept and lost, with the contract behind each. They can download that, or save the ticks as a proposal, either as a private draft or shared, with their name and email address.
- **Proposals** are compared by savings and lost reading, together in a plot and a table, or two side by side. The plot and the table have the reader's own, and the newest 200 that other people with enabled accounts have shared.
- **Any of those screens can look up to ten years ahead,** and so can the download.

[NOTES.md](NOTES.md) has the rules and any open questions.

## Looking ahead
A later year assumes that the ticked contracts are canceled now, and that the other running ones are renewed unchanged. Embargoes move with the year, while permanent rights and fixed last years stay as they're recorded. So the years kept and lost are those that the planner will show when that year comes, if nobody changes anything.

**Its reads are estimates.** Reading keeps its pattern by age: looking N years ahead, each year has the count recorded for the year N before it, or no reads if there's none. **So a young journal's oldest years get no reads,** since it has no years that old today. For one that began in 2022, looking from 2027 to 2030 gives none to 2022–2024. A journal that has ceased runs out of reads in the same way. A journal is warned of when none of the years that it loses has a count to base an estimate on.

## How large a library can be
**A library has room for 250,000 entries.** A journal takes 1, each row of a contract's titles takes 1, and a contract takes 100. So 55,000 journals that are all in one contract take 110,100. A change that would pass the limit is refused whole.

The server keeps the library in memory. 55,000 journals with a count for every year since 1950 need 1 GB, and their planner answers in about 0.15 s. The heaviest library that's allowed has 249,900 journals with every count since 1665. It needs 16 GB, and takes about 2 s. A later year takes the planner up to twice as long, since it works out today's loss too. A server that has too little memory refuses a change that won't fit.

## Importing a large spreadsheet
**An import can be up to 10 MB.** A larger file is refused, even if it's one of the app's own downloads. The journal list's has a column for every year since the oldest journal began, so with one from 1665 it passes 10 MB at about 25,000 journals.

To import a larger one in parts:
1. Split its rows among files of under 10 MB, and begin each with the row of headings.
2. **Keep all of a title's rows in one part.** A contract's title list can have several for one title, and a later part replaces the rows that an earlier one gave it.
3. Import the parts one after another. Each is saved whole or not at all, so if one is refused, correct it and go on from there.

For the journal list, you can also leave out the columns that you haven't changed, apart from Title.

## Apostrophes in an import
A download puts an apostrophe before a title or a subject that a spreadsheet would run as a formula or turn into a number, so =Sum is written `'=Sum`, and 007 is `'007`. It does the same after a comma or a semicolon, as in `Sums,'=Totals`, and doubles some apostrophes that are already there.

**An import drops an apostrophe only if a download would have written that very cell for the text without it.** So `'900 Transnazionale`, `'70s film` and `'Tis` keep theirs. The limit is that `'=Sum` always means =Sum. For a title that really is '=Sum or '007, double the apostrophe, as its download does.

## Starting it
It's written in Stet, and `stet run` needs Node 22.15 or later.

    ADMIN_EMAIL=you@example.edu ADMIN_PASSWORD=choose-a-long-one stet run

Open the address that it prints, sign in as that admin, and press **Load a sample library**. Others join as faculty members, with a code that `stet run` prints in place of mailing it. An admin makes them librarians under People, and any admin can demote or disable another. The server also starts with no settings, but then has no librarian.

    stet prove --thorough             # proves the claims
    stet test --thorough --scripts    # runs the tests, and the scripts in test/, which need Python 3

slow/heaviest_libraries.py isn't run by those. Its first lines say how to run it.

## What's proved, and what's tested
The proofs are about what the server saves and answers. **Everything on the page is only tested,** including what it sends and how it shows an answer. The proofs also trust Stet's store, and don't rule out a panic, or running out of time or memory.

**What's saved.** These are proved of every change, and checked again on each save (src/state.stet):
- Only a librarian or an admin changes the journals, the contracts, what they cover or the target.
- Only its author saves, edits or deletes a proposal, and doing so never changes the journals, the contracts or the target.
- Permanent rights are never saved for a year that hasn't begun, nor a count for a year when its journal wasn't published.
- A contract's row for a title never has both an embargo and permanent rights.
- A contract only covers journals that are on the list, and a deleted one covers nothing.
- No change gives two journals one title, or two contracts one name. That this ignores case is tested.

Data that another release saved is outside these proofs. On starting, the server checks that its contracts cover only listed journals, but doesn't check its rights or counts.

These are proved of particular changes:
- A saved proposal has the ticks and the sharing that its author asked for. Only a running contract can be ticked, and ticking or rewording never shares a draft (src/proposals.stet). That a valid proposal is accepted is only tested.
- Saving a journal keeps each count, apart from a 0 outside the journal's years, and adds none (src/journals.stet). Reading the counts from a form or a file, and finding the journal that they're for, are only tested.
- In "Add a title", the journal whose whole title is typed is the first choice (src/journals.stet). That a search is answered, that it ignores case and the spaces around a title, and that the form then saves that journal, are only tested.
- Removing the sample keeps the journals and contracts that were added since, and a target that a librarian set (src/sample.stet). That those contracts keep their titles is only tested, and so is marking where the sample ends when it's loaded.

**Adding a year of rights** (src/rights.stet):
- The list has just the running contracts that have permanent rights, with their names and rights as saved. Each is offered one more year, unless that year hasn't begun. The list's order is only tested.
- A confirmation is accepted exactly when every ticked contract is still running, has the rights that were shown, and would get a year that has begun. Otherwise nothing changes, and the answer gives each contract that's in the way, with a true reason.
- An accepted one adds one year to each ticked contract, says how many that is, and changes nothing else.
- Confirming the same list again is refused, unless someone has put the old rights back. That relies on the page keeping the list as it was opened.

**What the planner says.** These are proved from the saved data to the answers for the planner, a proposal, the comparison and side by side, whichever year is chosen. src/meaning.stet defines the terms.

For each journal (src/outlooks.stet and src/survival.stet):
- Its row in a chart has each of its years once, up to the chosen one, and new issues unless it has ceased by then. A year's reads are its recorded count, or when looking N years ahead, that of the year N before it.
- A year, or the new issues, is called lost exactly when the library would hold it with nothing canceled, and no remaining contract or permanent right covers it.
- A year that's kept names a contract that covers it, and says truly whether that's by subscription or by permanent rights. A remaining contract is named before a permanent right.
- An embargo of E years covers nothing later than E years before the chosen year, and gives no permanent right. So a journal that's only covered under embargoes is never said to get new issues, or to be owned.
- Looking ahead shows the same years kept and lost as the planner will when that year comes, if nothing has changed. Where two contracts keep a year, that the same one is named is only tested.
- Canceling contracts that don't cover it loses none of it, and canceling more never brings a year back.
- Its rows in the download say just what its row in the chart does (src/forecast_sheet.stet).

For the whole library (src/library.stet and src/forecasts.stet):
- The years and reads lost add up just the lost years, and the savings just the running contracts that are ticked. That no journal is counted twice is checked on every call.
- These are exact too: the reading that's held, today's reads lost beside a later year's, and the numbers of journals that lose years, stop getting new issues, or lose only years that have no count. For a later year, those are the counts that its estimates use.
- When there's no warning, a journal can't lose years and show 0 reads lost, unless the count for one of those years is a recorded 0.
- Just the running contracts are offered for ticking. The reads beside each are those that ticking it loses, or unticking it restores.
- The planner answers for the current year and the next ten, and refuses any other (share/horizon.stet).

For proposals (src/proposals.stet, src/comparison.stet and src/side_by_side.stet):
- A proposal's screen gets its wording, ticks and sharing as they were saved.
- The comparison has the reader's own proposals, and the newest 200 that other people with enabled accounts have shared, each once. It says truly how many were shared, how many it shows, and which are drafts. "Newest" goes by their ids, and that those follow the order of creation is only tested.
- A proposal is called outdone exactly when another in the comparison beats it on savings or lost reads, and is no worse on the other. One that's said to meet the target with least loss does so, among those shown.
- A proposal always comes with its own author's name and email address (src/authors.stet). That the address is confirmed is checked on every call.
- Side by side lists only journals that the two proposals affect differently. That it opens for any two proposals that the reader may see is only tested.

Those proofs leave out the following, which are only tested:
- **Which journals are shown.** Each row is proved true, and so is a chart's count of rows when there's no search or subject. That its pages, or the download, have every journal that they should isn't.
- **Passing on what was asked for.** That's reading the ticks, the year and the filters from an address, and giving a proposal, both comparisons and the download the chosen year and the latest data. The download's headings aren't proved either.

**Drafts.** Looking up a proposal, listing proposals and counting one's own are each proved to give the same answer whether or not someone else has a draft. The compiler checks that nothing else reads the saved proposals, apart from the rules that are checked on each save (src/proposal_rows.stet). A proposal that's shared, or is the reader's own, is proved to be listed, and found as it was saved.

That no whole reply shows what's in a draft, or that there is one, is only tested. For side by side, the test tries every pair of its proposals, in the current year and a later one. Neither the proofs nor the tests cover how long a reply takes.

Only checked on each save, and tested:
- That no change takes a library past its limit.
- That only a librarian sets someone else's name.

Only tested:
- Searching, sorting and paging, the subjects, and the contracts' names beside a proposal.
- That faculty are given no address but their own and those of shared proposals' authors.
- That imports and the librarians' forms save what was given, and that valid ones are accepted. That includes what an import does with a blank and a 0, and with an embargo or a missing Embargo column, which apostrophes it keeps, and that a list's own download changes nothing. test/every_year.py goes from the imports to every year of the chart and the download, today and in later years, and compares those with an independent model.
- That spreadsheets of up to 10 MB are imported whole, and that every screen's data and every download comes for a full library, both today and ten years ahead. Scripts try files of several shapes, and libraries that are filled to the limit in nine ways, each with the 230 proposals that a comparison can have. test/crowded_comparison.py shares 840 that each cancel 2,450 contracts, and test/many_rights.py adds a year to 2,500 at once.
- That stalled downloads leave room for imports and the planner, and that a long search or filter is cheap or refused (test/greedy_members.py). Four people who stall three downloads each can keep the rest from downloading.
- The rest of the sample, accounts, who may call each export, and everything on the page, such as its wording of an outcome, the share of the reading that's held, and the links that carry the year. Scenes read the figures and drawings back, and try stale screens, simultaneous edits, crashes and a new year. Chromium checks where the figures are, on narrow screens, side by side and beside the longest address, and that a list of 2,450 contracts' rights fits a phone. It also measures lost years and bars against a chart's axis, back to 1665 and in windows from 390 pixels up, and the plot's markers against its axes and the target.

## Finding your way
- src/ is the server. Start with catalog.stet and state.stet for the data, access.stet for who may see it, and survival.stet for the main rule. meaning.stet says what each figure means, and src/proofs/ has the lemmas. campus.tests and rented_campus.tests have the small libraries that the tests' figures come from.
- site/ is the page, which starts in site/src/app.stet. share/ is used by both, and its horizon.stet is the chosen year.
- Tables, dialogs, toasts, tooltips, icons and the journal picker are Stet's own parts. It has none for charts, so those are plain HTML. `uploads` is left out, since an import is one file in a form, and isn't kept, and so is data_table's `grid`, since a journal's counts are one record laid out by decade, and not rows. The list for adding a year is a data_table with ticks of its own, since `selectable` has no way to rule a row out. People keeps the starter's list.

## Putting it online
Stet's pages are experimental, and `stet doc KNOWN.pages` lists their known bugs.

For a hosting service, run `stet release --verify --target x86_64-linux-gnu` and then `stet deploy docker`, which adds a Dockerfile and out/backup. Ship everything in out/, and give it these settings. `stet doc DEPLOY BACKUPS` has the rest.
- HOST=0.0.0.0 serves other machines, and PORT is 8080 by default. HOSTS lists the names that people call it by, separated by commas, such as notes.example.com or a router's nas.lan or nas.fritz.box. The server refuses any other, apart from an address or a local name such as localhost.
- STET_BEHIND_PROXY=https says that a proxy in front of it handles TLS. With no proxy, as on a local network, set it to `none`. Passwords and cookies then travel unencrypted.
- DATA is the folder that it saves in, which has to be on a disk that lasts. After the first start, set DATA_THERE=1, so that it won't start empty if that disk is missing. Back it up with `out/backup --from FOLDER --to NEW_FOLDER`, and never with cp.
- STET_MEMORY, such as 1G, is the most memory that it uses. Without it, that's all that the container or the machine has.
- ADMIN_EMAIL and ADMIN_PASSWORD add an admin. Use an address that's yours, since its mail can reset the password. If no admin can sign in, a new address adds another.
- SMTP is the mail relay's HOST:PORT, and SMTP_LOGIN is user:password@HOST if it needs a login. MAIL_FROM is the sender's address, and SITE_URL is where a mail's links lead.
- JOIN_DOMAIN, such as example.edu, lets only addresses there and in its subdomains join without an invitation. Without it, anyone who can reach the server can join and see the prices.
