# Reviews

## 2027-01-09, at 3648059

### What was tried
- **The built server, against a model written afresh:** 4,200 random steps of claims, results, spot checks, removals, revised reports and sign-offs, by a lead, two assistants and an outsider, with ties and lines of 0 t. The list, totals, verdict and refusals always agreed.
- **Load and restarts:** six callers claiming at once from 2,000 lines, a kill and a restart, a first screen of 162 audits with 100 of the largest size (0.06 s), a visitor and a stranger, and data from the build before "Taken out".
- **The page, in scenes and in Chromium:** odd amounts, lost and late replies, reloads, double presses, dialogs that someone else overtakes, Enter before a report's differences have come, a 2,000-row file imported and revised, a phone's width, and a name that poses as someone's address on the Team tab.
- **About 35 odd sheets,** and odd text in the download.

Nothing was wrong in the list, the totals, spot checks or who may do what. The bugs are in reading and writing spreadsheets, and each takes uncommon text.

### Bugs, worst first
Below, `\r`, `\n` and `\t` stand for CR, LF and a tab.

1. **Editing a loaded report can make an unchanged line count as missing, and add it again.** Seen in Chromium.
   - Input: in an audit with an allowance of 100 t, import the file `Source,Scope,Tonnes\r\n"Gas\r\novens",1,900\r\nFleet,1,500\r\n` by "Choose a CSV file". Check Gas ovens, and support 900 t. Under "Revised report", choose the same file, which rightly "changes nothing". Then change 500 to 450 in the Rows box, and save.
   - Right: one difference, in Fleet, with no errors and 50 t taken out. The lead didn't touch the other row, so it still matches its line.
   - Seen: three differences, with "Gas ovens" both "Checked, but missing" and "New". The preview does show that, but the two names look the same. Once saved, Scope 1 has two lines called "Gas ovens", there are 900 t of errors, checking can't finish the audit, and 950 t are taken out for good.
2. **One tab in a CSV file gets every row refused.**
   - Input: import the file `Source,Scope,Tonnes\r\n"3.1\tPurchased goods",3,120\r\nOil,1,50\r\n`, as when a numbered name was copied from a document. A tab after an amount, or on a blank row, does it too.
   - Right: two lines, of 170 t in all. It's valid CSV, and each row has a source, a scope and the tonnes.
   - Seen: rows 1 and 3 each "needs just a source, a scope and the tonnes", and row 2 has "text after a cell's closing quote". None of that is true, and nothing points to the tab.
3. **A wrapped name with two commas before its line break is refused.**
   - Input: import the file `Source,Scope,Tonnes\r\n"Travel by air, rail, taxi\n(economy)",3,120\r\nOil,1,50\r\n`.
   - Right: two lines. NOTES.md only refuses such a quote "if it would join rows together", and this is one cell of one row. It's accepted with one comma fewer, or with tabs between the cells.
   - Seen: "Row 2: a quote joins it to the next row", and nothing can be imported.
4. **The download doesn't mark a date that has a month's name.**
   - Input: a source called `Mar 1`, or a result whose note is `Jan-26` or `March 2026`.
   - Right: each begins with an apostrophe, which NOTES.md promises for whatever a spreadsheet would take for a date.
   - Seen: each is written bare, though `3-4` is marked. There's no spreadsheet program here to open it in, but `stet doc csv.Writer.for_people` says that such a cell is read as a date.

### For the owner to decide
README.md or NOTES.md names all but the last two, so they may be deliberate.
- **A spot check can take a larger line off the list.** With 50 t allowed and lines of 40 t and 30 t, the 40 t line is listed. After a spot check on the 30 t line, only that one is, and the dialog doesn't warn of it. This is the open question in NOTES.md.
- **A pasted decimal comma is read 1,000 times too large.** `Kilns\t1\t12,500`, meaning 12.5 t, gives "Found 1 line, with 12,500 t in all". A revised report is read the same way, and putting it right once work has begun adds to "Taken out" for good.
- **An assistant can take a name that looks like the lead's.** "Iena", and "lеna" with a Cyrillic е, were both accepted beside "lena". Results, the history and the download show names alone.
- **An older audit whose only claim was handed back hasn't begun.** After the upgrade, its 900 t line was removed with no reason, and "Taken out" stayed at 0 t.
- **Two lines with one name can't be told apart on Results, or in the history of claims and results.** With "Gas" at 900 t in scopes 1 and 3, neither place gives the scope or the line's number, so a lead could correct the wrong one.
- **A file whose rows end in a lone CR is refused,** with "a CR isn't followed by an LF", though the Rows box shows it as good rows.
