# Reviews

## 2027-01-09, at 3648059

### What was tried
- **The built server, against a model written afresh:** 4,200 random steps of claims, results, spot checks, removals, revised reports and sign-offs, by a lead, two assistants and an outsider, with ties and lines of 0 t. The list, totals, verdict and refusals always agreed.
- **Load and restarts:** six callers claiming at once from 2,000 lines, a kill and a restart, a first screen of 162 audits with 100 of the largest size (0.06 s), a visitor and a stranger, and data from the build before "Taken out".
- **The page, in scenes and in Chromium:** odd amounts, lost and late replies, reloads, double presses, dialogs that someone else overtakes, Enter before a report's differences have come, a 2,000-row file imported and revised, a phone's width, and a name that poses as someone's address on the Team tab.
- **About 35 odd sheets,** and odd text in the download.

Nothing was wrong in the list, the totals, spot checks or who may do what. The bugs are in reading and writing spreadsheets, and each takes uncommon text.

### Bugs, worst first
Below, `\r`, `\n` and `\t` stand for CR, LF and a tab.

1. **Editing a loaded report can make an unchanged line count as missing, and add it again.** Seen in Chromium.
   - Input: in an audit with an allowance of 100 t, import the file `Source,Scope,Tonnes\r\n"Gas\r\novens",1,900\r\nFleet,1,500\r\n` by "Choose a CSV file". Check Gas ovens, and support 900 t. Under "Revised report", choose the same file, which rightly "changes nothing". Then change 500 to 450 in the Rows box, and save.
   - Right: one difference, in Fleet, with no errors and 50 t taken out. The lead didn't touch the other row, so it still matches its line.
   - Seen: three differences, with "Gas ovens" both "Checked, but missing" and "New". The preview does show that, but the two names look the same. Once saved, Scope 1 has two lines called "Gas ovens", there are 900 t of errors, checking can't finish the audit, and 950 t are taken out for good.
2. **One tab in a CSV file gets every row refused.**
   - Input: import the file `Source,Scope,Tonnes\r\n"3.1\tPurchased goods",3,120\r\nOil,1,50\r\n`, as when a numbered name was copied from a document. A tab after an amount, or on a blank row, does it too.
   - Right: two lines, of 170 t in all. It's valid CSV, and each row has a source, a scope and the tonnes.
   - Seen: rows 1 and 3 each "needs just a source, a scope and the tonnes", and row 2 has "text after a cell's closing quote". None of that is true, and nothing points to the tab.
3. **A wrapped name with two commas before its line break is refused.**
   - Input: import the file `Source,Scope,Tonnes\r\n"Travel by air, rail, taxi\n(economy)",3,120\r\nOil,1,50\r\n`.
   - Right: two lines. NOTES.md only refuses such a quote "if it would join rows together", and this is one cell of one row. It's accepted with one comma fewer, or with tabs between the cells.
   - Seen: "Row 2: a quote joins it to the next row", and nothing can be imported.
4. **The download doesn't mark a date that has a month's name.**
   - Input: a source called `Mar 1`, or a result whose note is `Jan-26` or `March 2026`.
   - Right: each begins with an apostrophe, which NOTES.md promises for whatever a spreadsheet would take for a date.
   - Seen: each is written bare, though `3-4` is marked. There's no spreadsheet program here to open it in, but `stet doc csv.Writer.for_people` says that such a cell is read as a date.

### For the owner to decide
README.md or NOTES.md names all but the last two, so they may be deliberate.
- **A spot check can take a larger line off the list.** With 50 t allowed and lines of 40 t and 30 t, the 40 t line is listed. After a spot check on the 30 t line, only that one is, and the dialog doesn't warn of it. This is the open question in NOTES.md.
- **A pasted decimal comma is read 1,000 times too large.** `Kilns\t1\t12,500`, meaning 12.5 t, gives "Found 1 line, with 12,500 t in all". A revised report is read the same way, and putting it right once work has begun adds to "Taken out" for good.
- **An assistant can take a name that looks like the lead's.** "Iena", and "lеna" with a Cyrillic е, were both accepted beside "lena". Results, the history and the download show names alone.
- **An older audit whose only claim was handed back hasn't begun.** After the upgrade, its 900 t line was removed with no reason, and "Taken out" stayed at 0 t.
- **Two lines with one name can't be told apart on Results, or in the history of claims and results.** With "Gas" at 900 t in scopes 1 and 3, neither place gives the scope or the line's number, so a lead could correct the wrong one.
- **A file whose rows end in a lone CR is refused,** with "a CR isn't followed by an LF", though the Rows box shows it as good rows.

## 2027-01-09, a second review, at 549832b
The code is the same as in the review above, so its four bugs are still open.

### What was tried
All of it was on the built server, with the page in Chromium, apart from the random steps, which were in scenes.
- **Accounts and mail:** two admins demoting or disabling each other at once, joining with a taken name or an invited address, an `ADMIN_EMAIL` that's already a member's, an invitation queued while the relay was down and the server was killed, and being removed, demoted or disabled with a screen open.
- **The saved data:** a journal that's cut short, damaged, emptied or missing, a second server on one folder, an upgrade from 1ae6b8e under a half-typed result, and going back, which is rightly refused.
- **The page:** nine windows on one audit, 45 seconds offline, plain HTTP by a local name, Back after signing out, two corrections at once, amounts typed in four locales, the tables' search, filters and pages, dark mode, long and Arabic names, and up to 4,800 random steps.
- **Size:** every page of a history of 150 entries and of one with three 4,000-difference reports, 50 revised reports in a row, and sheets of 30,000 rows and of 240,000 blank ones. Holding 300 lines is quick. With all 2,000 in one person's hands, their work list took about 9 s to draw and 15 s to take an amount.
- **Not tried:** `stet deploy docker` and its backup, whose tool isn't on this machine. `stet release` passed, but couldn't verify.

No saved work was lost without a warning, and nothing was wrong in the list, the totals or who may do what. The three bugs are small, and none saves a wrong figure.

### Bugs, worst first
Below, `\n` and `\t` stand for LF and a tab.

1. **A valid sheet with no headings is refused if every name has another separator in it.**
   - Input: import `Gas; Leeds,1,900\nPower; Leeds,2,500\n`.
   - Right: two lines, of 1,400 t in all. It's valid CSV, headings are optional, and the same rows are accepted under `Source,Scope,Tonnes`.
   - Seen: each row "needs just a source, a scope and the tonnes", which it has. `Travel, air, rail, taxi;3;120\nGas, ovens;1;900\n` gets the same. `Travel | Air | Long haul,3,120\nFuel | Gas | Ovens,1,900\n` gets "“Air” isn't scope 1, 2 or 3".
2. **On a phone, the work list loses the last digits of a very large "Unchecked".**
   - Input: an audit with lines of 1,250,000,000 t and 900 t and an allowance of 62,500,000 t, in a window 360 px wide.
   - Right: "1,250,000,900 t". That's about the size of an oil company's report, and well within the limits.
   - Seen: it reads "1,250,000,9". The rest runs off the green panel, white on off-white, and past the window's edge. The figure also overruns the panel at 390 px, and at 320 px it does with 2,500,900 t.
3. **"Scope 1" is refused if its space is a no-break one.**
   - Input: import `Gas\tScope 1\t900`, with U+00A0 after "Scope", as in a table copied from a document.
   - Right: one line in scope 1, or at least a reason that the lead can act on.
   - Seen: "Row 1: “Scope 1” isn't scope 1, 2 or 3."

### For the owner to decide
README.md or NOTES.md names or allows the first five, so they may be deliberate.
- **A difference in a name that nobody can see makes a checked line "missing".** Check "Natural gas" at 900 t and agree it. Then take in a revised report that has the same figure, with two spaces in the name, or a no-break space, a zero-width space or a soft hyphen. The preview has "Natural gas" as both "Checked, but missing" and "New", and shows nothing to tell the two apart. Saving gives 900 t of false errors, and 900 t taken out for good. This is the harm of the earlier bug 1, from much commoner text, and is the one to decide first.
- **A signed audit's names can still change.** After the sign-off, the lead renamed herself, and the audit said "Max Partner signed this audit off", beside "Nothing in it can change". Two assistants swapped names, and the download then gave each one's result under the other's old name. The history did show both names.
- **Sending an invitation again can demote the invitee.** The only way to resend is "Invite someone", whose role starts as Assistant. An admin who left that alone turned an invited lead into an assistant, with no warning.
- **Nothing in an audit says that a line's holder has been disabled.** It goes on "Waiting for results", and neither the work list nor Team marks them.
- **Two claimed lines can both be "no longer needed" when one of them is.** With 50 t allowed and claims on 40 t and 30 t, both holders are told so, though the two together don't fit.
- **Escape closes "The revised report" without asking,** and its rows are gone when it's opened again.
