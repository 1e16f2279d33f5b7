# Reviews

## 2027-01-09, after "Add a year of rights"

### What was tried
I read the server and most of the page, and used the built server, scenes and Chromium.
- **Adding a year:** the sample's figures, a repeat, a visitor, 12 confirmations at once on 2,450 contracts, a lost reply followed by a restart, a colleague's open edit form, and a phone.
- **Imports:** 600 generated files with commas, semicolons or tabs, a row cut short, odd titles through the list's own download, and killing the server during an import.
- **Planning:** 55,000 journals with 300 contracts and 210 proposals, addresses with 2,450 ticks, odd subjects, and empty searches.
- **Accounts and drafts:** odd addresses against JOIN_DOMAIN, inviting a member again, and what an open page receives while someone else saves drafts.

I found no figure that was wrong for the saved data, and no way to see or change what isn't yours.

### Bugs
**1. "Add a title" can't add a journal such as Science to a contract.**
- *Input:* List Science, and Journal of Science 1 to 25, all with the subject General. On a contract, press Add a title, type `Science` under Journal and `1997` under First year, and press Add.
- *Right:* The contract covers Science. It's on the list, its whole title was typed, and SPEC.md has librarians record which titles a contract covers.
- *Seen:* The choices are the other 25, with no sign that there are more. Add says "Choose one of the options.", and saves nothing. Typing more of the title can't help, so the librarian has to import a title list. A large library is likely to meet this with Science, Nature or Cell.

**2. An import drops the apostrophe from a title such as '900 Transnazionale, and gives its counts to a second journal.**
- *Input:* Add the journal `'900 Transnazionale`, from 2017, by its form, and have a contract cover it. Import a file with the two lines `Title,First year,2026` and `'900 Transnazionale,2017,40`.
- *Right:* That journal is updated, and canceling the contract loses 40 reads. NOTES.md says that an import matches journals by title, and only ignores the spaces around a cell.
- *Seen:* It adds `900 Transnazionale`, with the 40 reads and no contract. Canceling loses 0 reads, with the warning that counts are missing. A title list with that title is refused, with "“900 Transnazionale” isn't on the list of journals". `'90s` loses its apostrophe too. The app's own download isn't affected.

**3. A refused confirmation isn't reported if the list was closed while it was being sent.**
- *Input:* Two running contracts have rights to 2022–2023. Open Add a year of rights, and have a colleague mark one as ended. With requests arriving 5 seconds late, press Confirm and then Cancel.
- *Right:* The librarian is told that nothing was saved, and which contract was in the way, as NOTES.md says always holds. Cancel doesn't withdraw a confirmation: without the colleague's change, it's saved and announced.
- *Seen:* Nothing is saved, and there's no message. The other contract's paid year stays unrecorded.

### For the owner to decide
Each of these was seen, and follows README.md or NOTES.md, or a fair reading of them.
1. **Should the planner warn when just the lost years have no counts?** A journal has 500 reads for 2025, 900 for 2026 and no count yet for 2027, and its contract has rights through 2026. Canceling it shows 0 reads lost and "No reads depend on it alone", with no warning. Each January begins a year that has no counts, and permanent rights can leave that as the only one lost.
2. **Should it warn when looking ahead runs out of counts?** A journal ran from 2020 to 2024, with 20 reads for each year. Canceling its only contract loses 100 reads for 2027, and 0 for 2032, with no warning. So dropping an archive looks free in a later year's comparison.
3. **Should both comparisons say when a ticked contract has ended?** NOTES.md says that a proposal "says so", but only its own screen does. In the table and side by side, one that saved $9,500 just shows $500.
4. **Should a sample journal that outlasts the sample keep its made-up counts?** Cover Marine Microbiology with a contract of your own, and remove the sample. Canceling that contract then loses 1,450 made-up reads, and the notice about made-up data has gone.
5. **Should an old download overwrite newer counts without asking?** Download the journals, have a colleague change a count from 20 to 999, and import the file unedited. The count is 20 again. The forms stop to show a colleague's change, but an import doesn't.
6. **Is it acceptable that four members can stop all downloads?** While each stalled three, the admin's download waited two minutes and was refused. Without JOIN_DOMAIN, anyone can make four accounts.
