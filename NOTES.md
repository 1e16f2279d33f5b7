# Notes

## Open questions
None.

## Rules that always hold
Who may see and do what:
- A visitor sees nothing but the sign-in form. Anyone with a confirmed email address may join as a faculty member, unless JOIN_DOMAIN limits that.
- Everyone who is signed in can read the journals and contracts, try any cancellation, and save proposals. Only a librarian or an admin changes the journals, the counts, the contracts or the target. Librarians invite and disable faculty members, and admins also give out roles.
- Only its author can save, edit, share or delete a proposal. Not even an admin can.
- Only its author can read a proposal until they share it, and then everyone who is signed in can. No reply hints at another person's draft, or that there is one.
- Two people may have one name, so an author is always shown with their whole confirmed address, which hides no figure. They're told so before they share. A faculty member is given no other address but their own.
- The comparison has all of the reader's own proposals, and the 200 created last of those that other people with enabled accounts have shared, however many there are. Editing or sharing again doesn't move one up. It judges standings among those shown, and says how many of the shared ones that is if it leaves any out. One that's left out still opens by its address, and nobody is refused for sharing one too many.

What the planner says:
- Trying a proposal, saving one or looking ahead never changes the contracts, the journals or the target. The chosen year is no part of a proposal.
- A journal's year counts as lost only if no remaining contract or permanent right covers it, and every year that's kept names a contract that really covers it.
- A year that the library wouldn't hold even with nothing canceled is neither kept nor lost. So canceling nothing loses nothing, and canceling one more contract never brings a year back.
- A reading count is twelve months' reads of one year of publication. Lost reading is the reads of the lost years, and savings are the yearly cost of the canceled contracts. Nothing is counted twice.
- A year with no count has no reads. The planner, a proposal and both comparisons warn of a journal that loses years exactly when none of those years has a count, and say how many such journals there are. A recorded 0 is a count, and a later year goes by the counts that its estimates use.
- Every chart, figure, warning and standing is for the chosen year, and savings are the same in every year. Looking ahead shows just the years kept and lost that the planner will show when that year comes, if nobody changes anything.
- No drawing contradicts the figures beside it. In windows from 390 pixels up, each run of lost years in a chart's range is at least 3 pixels wide and centered on its years, even if that covers a kept year, and each bar of reads is at least 1. Each marker in the plot is centered on its own figures, and so on its own side of the target.

What librarians record:
- An embargo of E years, from 1 to 20, covers nothing later than E years before the chosen year, and so never new issues. The row's first and last years still apply. It's only rented, whatever rights its contract has, and one that says yes to permanent rights is refused.
- Permanent rights grow only when a librarian extends them, and never to a year that hasn't begun, even one that's paid for.
- "Add a year of rights" changes only the last year of the ticked contracts' rights. It's saved whole or not at all, and adds just one year, even if it's sent twice or two librarians confirm the same list. If a ticked contract has ended, been deleted or had its rights' years changed since the list was opened, nothing is saved, and the list says which it was.
- A contract only covers journals that are on the list, so a covered journal can't be deleted.
- Any journal can be added to a contract by typing its whole title, in any case and with any spaces around it. "Add a title" offers that one first, and then other matches in order of title, up to 25 in all. It says how many match if there are more.
- An import that gives a journal's exact title finds it, apart from README.md's limit on apostrophes. Importing a list's own download, with neither changed since, changes nothing.
- A valid spreadsheet within README.md's limits is imported whole, and a refused one changes nothing.
- No change takes a library past its limit, and the refusal gives the limit. Any library that the app has accepted can be planned with, compared and downloaded, for any year on offer.

## Other rules
Years and charts:
- Money is in whole dollars a year, and the current year is the one in UTC.
- The current year is the default, and any but it and the next ten is refused in words. The choice is in the address. It follows the reader among the planner, a proposal, both comparisons and the forecast's download, and is forgotten on any other screen.
- For a later year, the screens and the download name it and call the reads estimates, "Not held today" becomes "Not held in" that year, and the download is called what-survives-YEAR.csv. The planner and a proposal also give today's reads lost, and charts mark the years that haven't begun.
- A journal's years run from its first to the chosen one, or to its last if that's earlier. "New issues" is the fate of the year after the chosen one, and isn't in the years or reads lost.
- If a year is covered in several ways, a remaining contract is named before a permanent right.
- A contract with no reads hanging on it says "No recorded reads depend on it alone".
- Each chart of years offers All years, Last 30 and Last 10, which change no figure.
- On a narrow screen, the year, the savings and the reads lost stay in view while someone ticks. Side by side on a wide one, the two proposals' figures are in one level row.

Proposals:
- Each person can have 30 proposals. An author's ticks are saved as they're made, and the figures always come from today's catalog, without any ticked contract that has ended or been deleted.
- A proposal is outdone if another in the reader's comparison is better on savings or lost reads, and no worse on the other. Savings that equal the target meet it.
- The comparison's table names a proposal's contracts up to 4,000 characters, and counts the rest. Its search finds those that it names, and authors' addresses. Side by side and a proposal's own screen have them all.
- Proposals with the same figures share one square marker in the plot, such as "×3". Its tip names up to five and counts the rest, and it opens the oldest.
- A disabled account's proposals return to the comparison when it's enabled, and People says so.

Journals and contracts:
- No two journals have the same title, and no two contracts the same name, whatever their case.
- A journal has no count for a year when it wasn't published. Narrowing its years drops the zeros outside them, and any other count there refuses the change, even if an import has a 0 over it.
- Permanent rights reach only the years that the contract covers of a title, and a librarian can leave a title out of them.
- A contract that has ended costs nothing, can't be ticked, and keeps only its permanent rights. Deleting one forgets those too.
- A blank or 0 means no embargo, and an embargo is shown wherever its row's years are. It says no to permanent rights where a title list leaves those blank, which otherwise means yes, and where the form has no box for them because the contract has none. Removing it in the form doesn't turn them back on. A title list with no Embargo column is refused, with the title named, if it would replace an embargoed row.
- "Add a year of rights" lists the running contracts that have rights, by name, with their rights before and after, or says that there are none. Each starts out ticked unless it already reaches the current year. The list stays as it was opened, even after a refusal.
- Confirming that list covers the ticks on all its pages, whatever is searched for, and says how many contracts changed, which may be 0. A colleague's edit to anything but the rights' years is kept, and doesn't stop it, unless it ends the contract. A refusal names up to ten contracts with their reasons, and counts the rest.
- The sample only loads into an empty library, and its Academic Gateway has a three-year embargo. Removing it leaves what has been added since, a target that a librarian set, and any sample journal that an added contract covers. Until then, the planner says that there's made-up data while any of the sample is left.

Imports and downloads:
- An import is a UTF-8 CSV, and matches journals by title. One mistake or unknown column refuses the whole file, and the first is named. A column with no heading has to be empty. Spaces around a cell are ignored, so they never change a saved title or subject.
- An imported 0 is a count, and only a blank clears one, as the dialog says. A 0 for a year when the journal wasn't published, or that hasn't begun, is ignored, and any other number there is refused.
- A download shows the library as it was when it began, and is cut off after 30 minutes. Up to 12 are sent at once, and 3 to one person. Any more wait for up to two minutes.
- Apart from an import, a request can be up to 128 KB long, so a longer search or filter is refused.
- A library that's already over the limit opens, and can be corrected and cut down, but can't grow.
