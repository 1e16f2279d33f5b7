# Reviews

## 2027-01-09, after "Add a year of rights"

### What was tried
I read the server and most of the page, and used the built server, scenes and Chromium.
- **Adding a year:** the sample's figures, a repeat, a visitor, 12 confirmations at once on 2,450 contracts, a lost reply followed by a restart, a colleague's open edit form, and a phone.
- **Imports:** 600 generated files with commas, semicolons or tabs, a row cut short, odd titles through the list's own download, and killing the server during an import.
- **Planning:** 55,000 journals with 300 contracts and 210 proposals, addresses with 2,450 ticks, odd subjects, and empty searches.
- **Accounts and drafts:** odd addresses against JOIN_DOMAIN, inviting a member again, and what an open page receives while someone else saves drafts.

I found no figure that was wrong for the saved data, and no way to see or change what isn't yours.

### Bugs
**1. "Add a title" can't add a journal such as Science to a contract.**
- *Input:* List Science, and Journal of Science 1 to 25, all with the subject General. On a contract, press Add a title, type `Science` under Journal and `1997` under First year, and press Add.
- *Right:* The contract covers Science. It's on the list, its whole title was typed, and SPEC.md has librarians record which titles a contract covers.
- *Seen:* The choices are the other 25, with no sign that there are more. Add says "Choose one of the options.", and saves nothing. Typing more of the title can't help, so the librarian has to import a title list. A large library is likely to meet this with Science, Nature or Cell.

**2. An import drops the apostrophe from a title such as '900 Transnazionale, and gives its counts to a second journal.**
- *Input:* Add the journal `'900 Transnazionale`, from 2017, by its form, and have a contract cover it. Import a file with the two lines `Title,First year,2026` and `'900 Transnazionale,2017,40`.
- *Right:* That journal is updated, and canceling the contract loses 40 reads. NOTES.md says that an import matches journals by title, and only ignores the spaces around a cell.
- *Seen:* It adds `900 Transnazionale`, with the 40 reads and no contract. Canceling loses 0 reads, with the warning that counts are missing. A title list with that title is refused, with "“900 Transnazionale” isn't on the list of journals". `'90s` loses its apostrophe too. The app's own download isn't affected.

**3. A refused confirmation isn't reported if the list was closed while it was being sent.**
- *Input:* Two running contracts have rights to 2022–2023. Open Add a year of rights, and have a colleague mark one as ended. With requests arriving 5 seconds late, press Confirm and then Cancel.
- *Right:* The librarian is told that nothing was saved, and which contract was in the way, as NOTES.md says always holds. Cancel doesn't withdraw a confirmation: without the colleague's change, it's saved and announced.
- *Seen:* Nothing is saved, and there's no message. The other contract's paid year stays unrecorded.

### For the owner to decide
Each of these was seen, and follows README.md or NOTES.md, or a fair reading of them.
1. **Should the planner warn when just the lost years have no counts?** A journal has 500 reads for 2025, 900 for 2026 and no count yet for 2027, and its contract has rights through 2026. Canceling it shows 0 reads lost and "No reads depend on it alone", with no warning. Each January begins a year that has no counts, and permanent rights can leave that as the only one lost.
2. **Should it warn when looking ahead runs out of counts?** A journal ran from 2020 to 2024, with 20 reads for each year. Canceling its only contract loses 100 reads for 2027, and 0 for 2032, with no warning. So dropping an archive looks free in a later year's comparison.
3. **Should both comparisons say when a ticked contract has ended?** NOTES.md says that a proposal "says so", but only its own screen does. In the table and side by side, one that saved $9,500 just shows $500.
4. **Should a sample journal that outlasts the sample keep its made-up counts?** Cover Marine Microbiology with a contract of your own, and remove the sample. Canceling that contract then loses 1,450 made-up reads, and the notice about made-up data has gone.
5. **Should an old download overwrite newer counts without asking?** Download the journals, have a colleague change a count from 20 to 999, and import the file unedited. The count is 20 again. The forms stop to show a colleague's change, but an import doesn't.
6. **Is it acceptable that four members can stop all downloads?** While each stalled three, the admin's download waited two minutes and was refused. Without JOIN_DOMAIN, anyone can make four accounts.

## 2027-01-09, a second review of the same code

### What was tried
I looked where the review above didn't, with the built server, scenes and Chromium. Its findings still stand, since no code has changed.
- **Drawings:** the chart and side by side from 390 to 1,440 pixels wide, with journals from 1823 and 1665, ties in the plot, eight-digit figures, long words, and print styles.
- **Open screens:** forms under a colleague's edit or import, Keep mine and Use theirs, ticks sent late or offline, closing an import while it's sent, and being demoted, disabled or no longer shared with.
- **Input:** UTF-16, stray quotes, repeated headings, invisible characters, ways of writing a number, and absurd pages and years.
- **Saved data:** upgrading a library from the first saved format, a data file that's cut short, corrupted or missing, and two servers on one folder. Backups weren't tried, since `stet deploy docker` doesn't run here.
- **Accounts:** joining while invited, an ADMIN_EMAIL that's already a member's, and several accounts for one mailbox.

I found no wrong figure, no loss of saved data, and no way to see or change what isn't yours. The first two bugs are drawings that contradict the figures beside them.

### Bugs
**1. One very old journal makes lost years vanish from the other rows of the chart.**
- *Input:* Load the sample. Add Philosophical Transactions, from 1665, and have Meridian Complete cover it from 2012. Tick Meridian Complete in a window 1,280 pixels wide.
- *Right:* Journal of Plant Genomics and Ecology of Inland Waters each show 2027 as lost, as they did before. SPEC.md says that the app charts the years kept and lost, and README.md allows journals from 1665.
- *Seen:* Their rows say that 1 year is lost, with 215 and 130 reads, but draw no lost year, only the lost new issues. A single year's band is 0.09 pixels wide, and 0 on a phone. Most bars of reads vanish too. A journal from 1823, like The Lancet, leaves 0.2 pixels on a tablet. The planner's Last 30 button is a way round for recent years, but side by side has the same fault and no such button. A single lost year is the usual case, since rights often reach last year.

**2. The plot puts proposals that miss the target in the area that meets it.**
- *Input:* On the sample, save a proposal that cancels Meridian Complete. Save three more that each cancel Clinical Core, Halden Social Sciences and Heritage Archive. Open Proposals.
- *Right:* Those three save $242,900, so they belong to the left of the $250,000 line. NOTES.md has ties drawn side by side, but the plot shouldn't say that a proposal meets the target when it doesn't.
- *Seen:* At 390 pixels, two of the three are in the green "Meets the $250,000 target" area, one at about $295,000. At 1,280 pixels, one is. The table says "$7,100 short" for all three.

**3. A title's edit form closes by itself, and drops the edit, when a colleague adds another title.**
- *Input:* A contract with permanent rights covers 25 titles. Press Edit on the last, and untick "The contract's permanent rights apply to these years". Before you save, a colleague adds a title that sorts earlier.
- *Right:* The form stays open and can be saved, since nobody touched that row.
- *Seen:* The row moves to page 2, and the form disappears, unsaved, with no message. If a year was typed, it disappears too, but a notice quotes what was typed.

### For the owner to decide
Each of these was seen, and follows README.md or NOTES.md, or a fair reading of them.
1. **Should removing a title warn that its permanent rights go too?** On the tests' small campus, Acta moves from Bundle, which has rights to 2024–2025, to a new contract that covers it from 2021. If the librarian removes it from Bundle, canceling the new contract loses 605 reads. If they give it a last year of 2025, that's 485. The question is only "Remove Acta, 2022–present from this contract?", whereas deleting a contract warns of this and says what to do instead.
2. **Should titles that look the same be one journal?** On the sample, import Marine Microbiology with its first year and 5,000 reads for 2027, but with a no-break space or two spaces between its words. That adds a second journal with no contract. Canceling Meridian Complete still loses 2,351 reads, with no warning.
3. **Is it acceptable that one person can push everyone else out of the comparison?** JOIN_DOMAIN lets in ann+0@example.com to ann+6@example.com, which many mail systems deliver to one mailbox. Their 210 shared proposals fill all 200 places. Hers, losing 14,899 reads, then "Meets the target with least loss", though a colleague's earlier one meets it and loses 2,351. The screen does say that some are left out, and a librarian can disable the accounts.
4. **Should looking ahead warn of a young journal's oldest years?** One began in 2022, with 100 reads for each year. Canceling the only contract for 2022–2024 loses 300 reads for 2027, and 0 for 2030, with no warning. README.md names this gap, and it's the counterpart of question 2 in the review above.
5. **Should a search keep the proposals that are selected?** Search for one and select it, and then search for another and select that. The first is no longer selected, so Compare two stays disabled. Among 200, the reader has to find the second by paging.
