# What Survives a Cancellation

A university library's planner. It shows which years of which journals would be lost if some subscriptions were canceled.

- **Librarians** list journals with their reading counts, and record contracts with their titles, years and permanent rights. They can type these in or import spreadsheets, and they set a savings target.
- **Anyone who is signed in** ticks contracts in the planner, and gets a chart of each journal's years, kept and lost, with the contract behind each. They can download that, or save the ticks as a proposal, either shared or as a private draft.
- **Proposals** are compared by savings and lost reading, all together in a plot and a table, or two side by side.

[NOTES.md](NOTES.md) has the rules and the open questions.

## How large a library can be
**A library has room for 250,000 entries.** A journal takes 1, each row of a contract's titles takes 1, and a contract takes 100. So 55,000 journals that are all in one contract take 110,100. A change that would pass the limit is refused whole.

The server keeps the library in memory. 55,000 journals with a count for every year since 1950 need 1 GB, and their planner answers in about 0.15 s. The heaviest library that's allowed has 249,900 journals with every count since 1665. It needs 16 GB, and takes about 2 s. A server that has too little memory refuses a change that won't fit.

## Starting it
It's written in Stet, and `stet run` needs Node 22.15 or later.

    ADMIN_EMAIL=you@example.edu ADMIN_PASSWORD=choose-a-long-one stet run

Open the address that it prints, sign in as that admin, and press **Load a sample library**. Others join as faculty members, with a code that `stet run` prints in place of mailing it. An admin makes them librarians under People, and any admin can demote or disable another. The server also starts with no settings, but then has no librarian.

    stet prove --thorough             # proves the claims
    stet test --thorough --scripts    # runs the tests, and the scripts in test/, which need Python 3

slow/heaviest_libraries.py isn't run by those. Its first lines say how to run it.

## What's proved, and what's tested
Proved for every mutation, and checked again on each save (src/state.stet):
- Only a librarian or an admin changes the journals, the contracts, what they cover or the target.
- Only its author saves, edits or deletes a proposal, and no change to a proposal changes any of those.
- Permanent rights are never saved for a year that hasn't begun.

Proved for the functions that work out a forecast, given each journal's coverage and counts:
- A year is lost exactly when it can be read today and no remaining contract or permanent right covers it. A year that's kept names a contract that covers it in that way (src/survival.stet).
- Canceling contracts that don't cover a journal loses none of it, and canceling more never brings a year back.
- A journal's stretches in the chart have each published year once, with that year's fate (src/holding.stet).
- A journal's years and reads lost add up just its lost years (src/holding.stet). The totals add up the journals, and the savings the running contracts that are ticked, once each (src/library.stet).
- Given their figures, a proposal is called outdone exactly when another beats it on savings or lost reads and is no worse on the other. One that's said to meet the target with least loss does (src/ranking.stet).

It's also proved that the one function which can look inside a saved proposal gives nobody another person's draft (src/access.stet). That no reply hints at what's in one is tested.

Only tested:
- Gathering each journal's coverage and counts from the store, and turning the results into rows and names. Scripts compare the built server's totals with independent models.
- That spreadsheets of up to 10 MB are imported whole, and that every screen's data and every download comes for a full library. Scripts try files of several shapes, and libraries that are filled to the limit in nine ways, with 30 proposals.
- That no change takes a library past its limit, which is also checked on each save.
- The reads that hang on each contract, the share of today's reading, the counts of journals, the new issues, and which journals differ between two proposals.
- Spreadsheets, the sample, accounts, and everything on the page. Scenes read the figures and drawings back, and try stale screens, simultaneous edits, crashes and a new year. Chromium checks where the figures are, on narrow screens and side by side.
- That coverage names only journals and contracts that exist, which is also checked on each save.

## Finding your way
- src/ is the server. Start with catalog.stet and state.stet for the data, access.stet for who may see it, and survival.stet for the main rule. campus.tests has the small library that the tests' figures come from.
- site/ is the page, which starts in site/src/app.stet. share/ is used by both.
- Tables, dialogs, toasts, tooltips, icons and the journal picker are Stet's own parts. It has none for charts, so those are plain HTML. `uploads` is left out, since an import is one file in a form, and isn't kept, and so is data_table's `grid`, since a journal's counts are one record laid out by decade, and not rows. People keeps the starter's list.

## Putting it online
Stet's pages are experimental, and `stet doc KNOWN.pages` lists their known bugs.

For a hosting service, run `stet release --verify --target x86_64-linux-gnu` and then `stet deploy docker`, which adds a Dockerfile and out/backup. Ship everything in out/, and give it these settings. `stet doc DEPLOY BACKUPS` has the rest.
- HOST=0.0.0.0 serves other machines, and PORT is 8080 by default. HOSTS lists the names that people call it by, separated by commas, such as notes.example.com or a router's nas.lan or nas.fritz.box. The server refuses any other, apart from an address or a local name such as localhost.
- STET_BEHIND_PROXY=https says that a proxy in front of it handles TLS. With no proxy, as on a local network, set it to `none`. Passwords and cookies then travel unencrypted.
- DATA is the folder that it saves in, which has to be on a disk that lasts. After the first start, set DATA_THERE=1, so that it won't start empty if that disk is missing. Back it up with `out/backup --from FOLDER --to NEW_FOLDER`, and never with cp.
- STET_MEMORY, such as 1G, is the most memory that it uses. Without it, that's all that the container or the machine has.
- ADMIN_EMAIL and ADMIN_PASSWORD add an admin. Use an address that's yours, since its mail can reset the password. If no admin can sign in, a new address adds another.
- SMTP is the mail relay's HOST:PORT, and SMTP_LOGIN is user:password@HOST if it needs a login. MAIL_FROM is the sender's address, and SITE_URL is where a mail's links lead.
- JOIN_DOMAIN, such as example.edu, lets only addresses there and in its subdomains join without an invitation. Without it, anyone who can reach the server can join and see the prices.
