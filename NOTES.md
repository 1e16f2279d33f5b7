# Notes

## Open questions
None.

## Rules that always hold
Who may see and do what:
- A visitor sees nothing but the sign-in form.
- Anyone with a confirmed email address may join, as a faculty member, unless the university limits that to its own addresses with the setting JOIN_DOMAIN.
- A faculty member can read the journals and contracts, try any cancellation, and save proposals.
- A librarian can also change the journals, the reading counts, the contracts and the savings target, and nobody of a lower role can. Librarians invite and disable faculty members.
- An admin is a librarian who also gives out roles.
- Only its author can edit, share or delete a proposal. Not even an admin can, and nobody can save one in another person's name.
- Nobody takes down another person's proposal, even one that's shared.
- Only its author can read a proposal until they share it. Then everyone who is signed in can.
- No reply hints at another person's draft, or that there is one.
- Two people may have one name. Wherever a proposal's author is named, their confirmed email address is shown too.
- A faculty member is given nobody else's address, except with a proposal that its author has shared.
- Wherever someone can share a proposal, they're told beforehand that colleagues will see their address.

What the comparison has:
- All of the reader's own proposals, and the 200 created last of those that other people with enabled accounts have shared. It works however many are shared.
- Standings are judged among just the proposals that are shown.
- Being left out changes nothing in a proposal. A shared one still opens by its address, alone or side by side, and nobody is refused for sharing one too many.

What the planner says:
- Trying or saving a proposal never changes the real contracts, the journals or the target.
- A journal's year counts as lost only if no remaining contract or permanent right covers it.
- Every year that's kept names a contract that really covers it.
- A year that the library wouldn't hold in the chosen year, even with nothing canceled, is neither kept nor lost. So canceling nothing loses nothing.
- Canceling one more contract never brings a year back.
- A reading count is twelve months' reads of one year of publication.
- Lost reading is the reads of the lost years, and savings are the yearly cost of the contracts that are canceled. Nothing is counted twice.
- A journal that loses years is counted in the warning exactly when none of those years has a count. A recorded 0 is a count, and a later year goes by the counts that its estimates use.
- Permanent rights grow only when a librarian extends them.
- Nobody can record permanent rights to a year that hasn't begun, even one that's paid for in advance.
- No drawing contradicts the figures beside it. A lost year is always visible when the chart's range includes it, and no marker in the plot is centered on the wrong side of the target.
- A contract only covers journals that are on the list.
- Any journal on the list can be added to a contract by typing its whole title.
- An import that gives a journal's exact title finds it, apart from the limit on apostrophes in README.md.
- Importing the journal list's or a title list's own download, unedited, changes nothing.

Looking ahead:
- Looking ahead to a year shows just the years kept and lost that the planner will show when that year comes, if nobody changes anything. Each kept year names a contract that then covers it.
- Looking ahead changes nothing that's saved, and works on every library that the app accepts. The chosen year is no part of a proposal.
- Every chart, figure, warning and standing, and the reads that hang on each contract, are for the chosen year. Savings are the same in every year.
- A row with an embargo of E covers nothing later than E years before the chosen year, so never new issues. Its first and last years still apply.
- A row with an embargo is only rented, whatever rights its contract has. One that says yes to permanent rights is refused.

Adding a year of rights:
- Only a librarian or an admin can add a year, and it changes nothing but the last year of the ticked contracts' rights.
- A confirmation is saved whole or not at all. It never adds more than one year to a contract, even if it's sent twice, or two librarians confirm the same list.
- If a ticked contract has ended, been deleted or had its rights changed since the list was opened, nothing is saved, and the librarian is told which it was.

How large a library can be:
- No change takes a library past the limit in README.md. One that would is refused whole, in words that give the limit.
- A valid spreadsheet of up to 10 MB that keeps within that limit is imported whole, and a refused one changes nothing.
- Any library that the app has accepted can be planned with, compared and downloaded.

## Other rules
- Money is in whole dollars a year, and the current year is the one in UTC.
- The planner, a proposal's screen, the comparison and side by side offer the current year, which is the default, and the next ten. The choice is in the address, and follows the reader between those screens and into the forecast's download. Any other year is refused in words.
- The year is forgotten on going to any other screen, such as Journals.
- In a later year, the ticked contracts were canceled now, and the other running ones renewed unchanged. Permanent rights and fixed last years stay as recorded.
- Looking N years ahead, each year has the count recorded for the year N before it, or no reads if there's none.
- For a later year, the screens and the download name it, and call the reads estimates. The planner and a proposal's screen also give today's reads lost, and charts mark the years that haven't begun.
- A journal's years run from its first to the chosen one, or to its last if that's earlier. "New issues" is the fate of the year after the chosen one, which is shown beside them, and isn't in the years or reads lost.
- A later year's download is called what-survives-YEAR.csv. There and on the screens, "Not held today" becomes "Not held in" that year.
- An embargo is 1 to 20 whole years. Blank or 0 means none, and anything else is refused. It's shown wherever its row's years are.
- In a title list, a blank under Permanent rights means no if the row has an embargo, and otherwise yes.
- If a contract has no permanent rights, its rows' form has no box for them, and entering an embargo says no to them. Removing an embargo in the form doesn't turn them back on.
- A title list with no Embargo column is refused whole if it would replace an embargoed row, and the title is named.
- If a year is covered in several ways, a remaining contract is named before a permanent right.
- Permanent rights reach only the years that the contract covers of a title, and a librarian can leave a title out of them.
- "Add a year of rights" lists the running contracts that have permanent rights, in order of name, or says that there are none. Each has its rights as they are and as they'll be, and starts out ticked, unless they already reach the current year.
- That list stays as it was opened, even after a refusal. Confirming covers the ticks on all of its pages, whatever is searched for, and says how many contracts were changed, which may be 0.
- A contract's rights count as changed if their first or last year isn't what the list shows. Any other edit, such as to its cost, its name or its titles, is kept, and doesn't stop a confirmation.
- A refused confirmation names up to ten contracts, each with its reason, and counts the rest.
- A contract that has ended costs nothing, can't be ticked, and keeps only its permanent rights. Deleting one forgets those too.
- A proposal's figures always come from today's catalog. If a contract that it ticks has ended or been deleted, it says so, and leaves that out.
- In windows from 390 pixels up, every run of lost years is drawn at least 3 pixels wide, centered on its years, even if that covers a kept year beside it. Each bar of reads is at least 1 pixel wide.
- The planner, a proposal's screen and side by side offer All years, Last 30 and Last 10. Those narrow the charts, and change no figure.
- On a narrow screen, the year, the savings and the reads lost stay in view above the contracts while someone ticks.
- Side by side on a wide screen, each proposal has one row of four figures, level with the other's.
- An author's address is shown whole, and wraps if it's long, so that it hides no figure. The comparison's search finds it.
- An author's ticks on a proposal are saved as they're made. Each person can have 30 proposals.
- Editing a proposal, or sharing it again, doesn't move it up among the 200. When the limit leaves some out, the comparison says how many it shows of those that other people with enabled accounts have shared.
- The comparison's table names a proposal's contracts up to 4,000 characters, and counts the rest, as in "and 2 more". Its search only finds those that it names. Side by side, and the proposal's own screen, have them all.
- In the plot, every marker is centered on its own savings and reads lost. Proposals with the same figures share one, which is square and counts them, as in "×3". Its tip names up to five and counts the rest, and it opens the first, which is the oldest. The table has them all.
- A disabled account's proposals return to the comparison when it's enabled, and the People screen says so.
- A proposal is outdone if another in the reader's comparison is better on savings or lost reads, and no worse on the other. Savings that equal the target meet it.
- A year with no reading count has no reads. The planner, a proposal and both comparisons warn of uncounted losses, and say in how many journals. A contract with no reads hanging on it says "No recorded reads depend on it alone".
- No two journals have the same title, and no two contracts the same name, whatever their case.
- "Add a title" offers up to 25 journals, and says how many match when there are more. The one whose whole title is typed, in any case and with any spaces around it, comes first, and the rest are in order of title.
- A journal can't be deleted while a contract covers it, or have a count for a year when it wasn't published.
- An import is a UTF-8 CSV of up to 10 MB, and matches journals by title. One mistake or unknown column refuses the whole file, and the first is named. A column with no heading has to be empty. Spaces around a cell are ignored, so a title or a subject that differs only by those stays as it was saved.
- An imported 0 is a count, just as a typed one is, and only a blank clears a count. The import's dialog says so. A 0 for a year when the journal wasn't published, or that hasn't begun, is ignored, and any other number there is refused.
- Narrowing a journal's years, by its form or by an import, drops the zeros that fall outside them. Any other count outside them refuses the change, even if the import has a 0 over it.
- A download over 10 MB is refused as an import, like any other large file.
- Apart from an import, a request can be up to 128 KB long. So a search or a filter that's longer is refused.
- A download shows the library as it was when the download began, and is cut off after 30 minutes.
- Up to 12 downloads are sent at once, and 3 to one person. Any more wait their turn, for up to two minutes.
- A library that was over the limit before there was one still opens. It can be corrected and cut down, but can't grow.
- The sample can only be loaded into an empty library. Its Academic Gateway has a three-year embargo, though in a sample that was loaded before there were embargoes it keeps its last year. Removing it leaves what has been added since, a target that a librarian set, and any sample journal that an added contract covers. Until then the planner says that there's made-up data, while any of its journals, its contracts or its target is left.
