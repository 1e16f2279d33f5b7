# What Survives a Cancellation

A university library's planner. It shows which years of which journals would be lost if some subscriptions were canceled.

- **Librarians** list journals with their reading counts, and record contracts with their titles, years, embargoes and permanent rights. They can type these in or import spreadsheets, and they set a savings target. When invoices are paid, **Add a year of rights**, on the Contracts screen, extends many contracts' permanent rights at once.
- **Anyone who is signed in** ticks contracts in the planner, and gets a chart of each journal's years, kept and lost, with the contract behind each. They can download that, or save the ticks as a proposal, either as a private draft or shared, with their name and email address.
- **Proposals** are compared by savings and lost reading, together in a plot and a table, or two side by side. The plot and the table have the reader's own, and the newest 200 that other people with enabled accounts have shared.
- **Any of those screens can look up to ten years ahead,** and so can the download.

[NOTES.md](NOTES.md) has the rules and the open questions.

## Looking ahead
A later year assumes that the ticked contracts are canceled now, and that the other running ones are renewed unchanged. Embargoes move with the year, while permanent rights and fixed last years stay as they're recorded. So the years kept and lost are those that the planner will show when that year comes, if nobody changes anything.

**Its reads are estimates.** Reading keeps its pattern by age: looking N years ahead, each year has the count recorded for the year N before it, or no reads if there's none. **So a young journal's oldest years get no reads,** since it has no years that old today. For one that began in 2022, looking from 2027 to 2030 gives none to 2022–2024. A journal that has ceased runs out of reads in the same way. Neither is warned of as uncounted, so long as it has any recorded count.

## How large a library can be
**A library has room for 250,000 entries.** A journal takes 1, each row of a contract's titles takes 1, and a contract takes 100. So 55,000 journals that are all in one contract take 110,100. A change that would pass the limit is refused whole.

The server keeps the library in memory. 55,000 journals with a count for every year since 1950 need 1 GB, and their planner answers in about 0.15 s. The heaviest library that's allowed has 249,900 journals with every count since 1665. It needs 16 GB, and takes about 2 s. A later year takes the planner up to twice as long, since it works out today's loss too. A server that has too little memory refuses a change that won't fit.

## Importing a large spreadsheet
**An import can be up to 10 MB.** A larger file is refused, even if it's one of the app's own downloads. The journal list's has a column for every year since the oldest journal began, so with one from 1665 it passes 10 MB at about 25,000 journals.

To import a larger one in parts:
1. Split its rows among files of under 10 MB, and begin each with the row of headings.
2. **Keep all of a title's rows in one part.** A contract's title list can have several for one title, and a later part replaces the rows that an earlier one gave it.
3. Import the parts one after another. Each is saved whole or not at all, so if one is refused, correct it and go on from there.

For the journal list, you can also leave out the columns that you haven't changed, apart from Title.

## Starting it
It's written in Stet, and `stet run` needs Node 22.15 or later.

    ADMIN_EMAIL=you@example.edu ADMIN_PASSWORD=choose-a-long-one stet run

Open the address that it prints, sign in as that admin, and press **Load a sample library**. Others join as faculty members, with a code that `stet run` prints in place of mailing it. An admin makes them librarians under People, and any admin can demote or disable another. The server also starts with no settings, but then has no librarian.

    stet prove --thorough             # proves the claims
    stet test --thorough --scripts    # runs the tests, and the scripts in test/, which need Python 3

slow/heaviest_libraries.py isn't run by those. Its first lines say how to run it.

## What's proved, and what's tested
The proofs take Stet's store at its word. They're about calls that return, so they don't rule out a panic, or running out of time or memory.

**What's saved.** These are proved for every mutation, and checked again on each save (src/state.stet):
- Only a librarian or an admin changes the journals, the contracts, what they cover or the target.
- Only its author saves, edits or deletes a proposal, and no change to a proposal changes any of those.
- Permanent rights are never saved for a year that hasn't begun, or a count for a year when its journal wasn't published.
- A row of titles is never saved with both an embargo and permanent rights.
- A contract only covers journals that are on the list, and its coverage goes when it's deleted. So the planner finds every contract that it looks up.
- No change gives two journals one title, or two contracts one name. That this ignores case is tested.

Rows that another release saved are outside these proofs. A start tests their coverage, but not their rights or counts.

It's also proved that a proposal is saved with the ticks and the sharing that its author asked for, that a tick is only saved for a running contract, and that ticking or rewording it never shares it (src/proposals.stet). That a valid one is accepted is tested. Saving a journal is proved to keep each count that it's given, apart from a 0 outside the journal's years, and to add none (src/journals.stet). Removing the sample is proved to keep the journals and contracts that were added since, and a target that a librarian set (src/sample.stet).

**Adding a year of rights.** These are proved of what the server is sent and what it answers (src/rights.stet):
- The list has just the running contracts that have permanent rights, with their names and rights as saved. Each is offered one more year, unless that year hasn't begun.
- A confirmation is accepted exactly when every ticked contract is still running, has the rights that were shown, and would get a year that has begun. Otherwise nothing changes, and each contract that's in the way is given, with a true reason.
- An accepted one makes each ticked contract's last year of rights one later, counts each once, and changes nothing else in the library. Any confirmation that ticks one of those with its old rights is then refused, unless someone has put them back.

The list's order is only tested. So is the page's part, which is to keep the list as it was opened, send the ticked rows, and name the contracts in a refusal.

**What the planner says.** These are proved from the saved rows to the results of the planner, a proposal and both comparisons, for the current year and for any later one that's chosen. src/meaning.stet has the terms that they're stated in. A proposal's query and the comparisons' also read the accounts, so their claims are on the function that each calls for its whole result. That they pass it today's accounts and library, and the year that was asked for, is only tested.
- The planner answers for the year that it's asked for, and refuses just those that aren't the current one or the next ten (share/horizon.stet). Reading the year from an address is only tested.
- A journal's row in a chart has each year up to the chosen one once, with the count recorded for the year that's as old today, and has new issues unless the journal has ceased by then (src/outlooks.stet).
- A year or the new issues are called lost exactly when the library would hold them in the chosen year with nothing canceled, and no remaining contract or permanent right covers them.
- A year that's kept gives the name of a contract that covers it in the way that's said. A remaining contract is named before a permanent right.
- A row with an embargo of E covers nothing later than E years before the chosen year, and gives no permanent right. So a journal that only has such rows is never said to get new issues, or to be owned.
- A journal's row for a later year has the same years, each with the same outcome, as it will when that year comes, if nothing has been changed (src/outlooks.stet). Where two contracts keep a year, that the same one is named is only tested.
- Canceling contracts that don't cover a journal loses none of it, and canceling more never brings a year back (src/survival.stet).
- The years and reads lost add up just the lost years, and the savings just the running contracts that are ticked. The reading that's held adds up the years that are held, and the reads lost today are the current year's, whichever is chosen. The counts of journals that are hit, stopped or uncounted are exact (src/library.stet).
- Just the running contracts are offered for ticking. The reads that hang on each are those that ticking it loses, or unticking it restores (src/forecasts.stet).
- A proposal's screen is given its wording, ticks and sharing as they were saved. The comparison has just the reader's own proposals and the 200 with the latest ids of those that other enabled accounts have shared, each once. Its counts of those that it shows and of all of them are exact, and it says truly which are drafts. That later proposals get later ids is only tested. One is called outdone exactly when another there beats it on savings or lost reads and is no worse on the other. One that's said to meet the target with least loss does (src/comparison.stet).
- On all three screens, a proposal is given with its own author's name and email address (src/authors.stet). That the address is confirmed is checked on every call.
- Side by side, each journal that's listed loses other years or new issues under one proposal than under the other (src/side_by_side.stet).
- With no search or subject, a chart's count of rows is that of all the journals, the affected ones or those that differ. Passing on the reader's filters, and which journals are on each page, are only tested.
- The download's rows for a journal say just what its row in the chart does (src/forecast_sheet.stet). Reading the ticks and the year from its address, its headings, and sending every journal's rows, are only tested.

The totals count each journal once. That rests on a check, made on every call, that the index of titles is as long as the list.

**Drafts.** Only src/proposal_rows.stet and the rules in src/state.stet can reach the saved proposals, which the compiler checks. Each of the three ways to read them is proved to give the same answer with someone else's draft as without it. A proposal that's shared, or is the reader's own, is proved to be listed, and found as it was saved. That whole replies don't show what's in a draft, or that there is one, is tested. For side by side, that tries every pair of the test's proposals, in the current year and a later one. Neither covers timing.

Only checked on each save, and tested:
- That no change takes a library past its limit.
- That only a librarian sets someone else's name.

Only tested:
- Searching, sorting and paging, the subjects, and the contracts' names beside a proposal.
- That faculty are given no address but their own and those of shared proposals' authors.
- That imports and the librarians' forms save what was given, and that valid ones are accepted. That includes what an import does with a blank and a 0, and with an embargo or a missing Embargo column, and that a list's own download changes nothing. test/every_year.py goes from the imports to every year of the chart and the download, today and in later years, and compares those with an independent model.
- That spreadsheets of up to 10 MB are imported whole, and that every screen's data and every download comes for a full library, both today and ten years ahead. Scripts try files of several shapes, and libraries that are filled to the limit in nine ways, each with the 230 proposals that a comparison can have. test/crowded_comparison.py shares 840 that each cancel 2,450 contracts, and test/many_rights.py adds a year to 2,500 at once.
- That stalled downloads leave room for imports and the planner, and that a long search or filter is cheap or refused (test/greedy_members.py). Four people who stall three downloads each can keep the rest from downloading.
- The rest of the sample, accounts, who may call each export, and everything on the page, such as its wording of an outcome, the share of the reading that's held, and the links that carry the year. Scenes read the figures and drawings back, and try stale screens, simultaneous edits, crashes and a new year. Chromium checks where the figures are, on narrow screens, side by side and beside the longest address, and that a list of 2,450 contracts' rights fits a phone.

## Finding your way
- src/ is the server. Start with catalog.stet and state.stet for the data, access.stet for who may see it, and survival.stet for the main rule. meaning.stet says what each figure means, and src/proofs/ has the lemmas. campus.tests and rented_campus.tests have the small libraries that the tests' figures come from.
- site/ is the page, which starts in site/src/app.stet. share/ is used by both, and its horizon.stet is the chosen year.
- Tables, dialogs, toasts, tooltips, icons and the journal picker are Stet's own parts. It has none for charts, so those are plain HTML. `uploads` is left out, since an import is one file in a form, and isn't kept, and so is data_table's `grid`, since a journal's counts are one record laid out by decade, and not rows. The list for adding a year is a data_table with ticks of its own, since `selectable` has no way to rule a row out. People keeps the starter's list.

## Putting it online
Stet's pages are experimental, and `stet doc KNOWN.pages` lists their known bugs.

For a hosting service, run `stet release --verify --target x86_64-linux-gnu` and then `stet deploy docker`, which adds a Dockerfile and out/backup. Ship everything in out/, and give it these settings. `stet doc DEPLOY BACKUPS` has the rest.
- HOST=0.0.0.0 serves other machines, and PORT is 8080 by default. HOSTS lists the names that people call it by, separated by commas, such as notes.example.com or a router's nas.lan or nas.fritz.box. The server refuses any other, apart from an address or a local name such as localhost.
- STET_BEHIND_PROXY=https says that a proxy in front of it handles TLS. With no proxy, as on a local network, set it to `none`. Passwords and cookies then travel unencrypted.
- DATA is the folder that it saves in, which has to be on a disk that lasts. After the first start, set DATA_THERE=1, so that it won't start empty if that disk is missing. Back it up with `out/backup --from FOLDER --to NEW_FOLDER`, and never with cp.
- STET_MEMORY, such as 1G, is the most memory that it uses. Without it, that's all that the container or the machine has.
- ADMIN_EMAIL and ADMIN_PASSWORD add an admin. Use an address that's yours, since its mail can reset the password. If no admin can sign in, a new address adds another.
- SMTP is the mail relay's HOST:PORT, and SMTP_LOGIN is user:password@HOST if it needs a login. MAIL_FROM is the sender's address, and SITE_URL is where a mail's links lead.
- JOIN_DOMAIN, such as example.edu, lets only addresses there and in its subdomains join without an invitation. Without it, anyone who can reach the server can join and see the prices.
