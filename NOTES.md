# Notes

## Rules that always hold

### Who may see and do what
- A visitor sees no audit. Nor does someone who isn't on its team, unless they're an admin.
- An **assistant** sees all of each audit whose team they're on. They claim lines, hand them back, enter the amounts that they can support, and correct their own results.
- A **lead auditor** can do the same, and can start an audit. On an audit whose team they're on, they rename it, enter the lines, take in a revised report, ask for or withdraw a spot check, set the allowance, choose the team, take a line back, correct any result, and sign off or reopen it. Nobody else can.
- An **admin** gives out roles, and can lead every audit, so that none is stranded when its lead leaves.
- Only an admin can shut someone out of the app, or let them back in. So only an admin disables or enables an account, withdraws an invitation, or changes an invitee's name or role.
- Nobody takes a name that someone else has, whatever its case, spacing or invisible characters. Nor do they take one that shows nothing, or that has marks which change the direction of text.

### The figures
- Every amount is a whole number of tonnes, and none is negative. A carbon removal or an offset is entered as its size, which is what's at stake while it's unchecked.
- A line's error is the distance between its present figure and what can be supported. Errors in opposite directions never cancel, and one only shrinks by a corrected result or a revised report.
- The work is complete only when the errors plus all unchecked tonnes fit the allowance, and no spot check stands. An exact fit is enough.
- When errors alone exceed the allowance, the audit says that checking can't finish it.
- The list has every unclaimed spot check, and the fewest further lines that would be enough, all largest first. It counts on the spot checks and the claimed lines being checked, though each counts as unchecked until its result is in.

### The work
- Only a line that's on the list can be claimed, and a line has one holder at a time.
- However the list grows or shrinks, a claimed line stays with its holder. Nobody is taken off a team while they hold a line. A lead can take a line back, on purpose and one at a time, or an absent assistant would block the audit.
- Nobody claims a line or enters a result in someone else's name, and only its holder enters a line's first result.
- A line that's claimed or checked can't be edited by hand or removed, and a checked line stays checked.
- An audit's work has begun from its first claim, for good, even if that line is handed back.

### The history, and what needs a reason
- Every change to an audit goes in its history, under the name of whoever made it, and the history is never rewritten.
- These each need a reason, which goes in the history: correcting a result, changing the allowance, taking in a revised report, asking for or withdrawing a spot check, and reopening an audit. Once work has begun, so does removing lines, even of 0 t, or lowering a line's tonnes. One reason covers a batch, and nothing else needs one.
- Invisible characters aren't a reason. Nor is the note that a result already had, whatever its case or spacing.

### Imports and revised reports
- Every row that isn't blank gives the headings, a line or a problem. All of the rows are saved, or none.
- Once a revised report is saved, the audit has exactly its lines and figures, apart from missing checked lines, which stay at 0 t.
- A revised report never calls a line missing over a difference of case, spacing or invisible characters in its name.
- It never changes a result or the figure that it was first checked against, and never touches a claimed line.
- It's only saved with the very differences that the lead saw, and one entry in the history has them all.
- "Errors cleared by revisions" adds up how much smaller each checked line's error is than it would be against the figure first checked. A line that got worse counts as 0. The total follows corrected results, and uses no allowance.

### Tonnes that are taken out
- Once work has begun, every reported tonne that leaves the audit is counted in "Taken out since work began". That's the tonnes of each line removed, plus the size of each lowering, by hand or by a revised report, checked lines included.
- Nothing reduces that total, or offsets it, not even what the same report adds or raises. It uses no allowance, and changes neither the list nor the verdict.

### Spot checks
- A spot check is only asked for on a line that's neither claimed nor checked and has none. Asking changes none of the totals.
- It stands until its line has a result, or a lead withdraws it. So it stays through claims, edits and revised reports, and its line can't be removed.

### Signing off
- An audit is only signed off when the work is complete and nobody holds a line. Until it's reopened, nothing in it changes, not even its team, and its download stays the same.
- A signed audit shows its signer, and whoever entered each result, by the names that they had at the sign-off, on screen and in the download. Its Team tab does too, and shows anyone else by today's name.

## Other rules that a user would notice

### The work list
- Once errors alone exceed the allowance, every unclaimed line above 0 t is listed, so that the team can find out how far the errors go. The work list then says how many lines would be listed if the company corrected them all, and offers a lead "Revised report".
- Anyone can hold several lines.
- A claimed line is marked as no longer needed when handing it back would add nothing to the list.
- A corrected result is in the corrector's name. A lead who corrects one can still sign off alone, since the lead answers for the audit.
- An unsaved result, and the people picked for a team, stay on the device until they're saved or discarded, or the person signs out. They may also go when a session expires. If a line is handed or taken back, what was typed for it is shown above the work list.

### Lines
- Each line is in scope 1, 2 or 3. Two lines in one scope are duplicates, which are refused, if their names differ only in case, in invisible characters, or in the kind or amount of white space where both have some. So "Naturalgas" isn't "Natural gas", and "m²" isn't "m2". A blank symbol such as U+2800 counts as a space, and space at either end is ignored. A scope in a sheet is read in the same way.
- Results, its correction dialog and the claimed lines on the work list give each line's number and scope. An entry in the history that names a line gives its scope.
- When a removal is refused, the lines that are still there stay ticked, unless the audit has been signed off. A reason that was typed stays too, even if the dialog is closed to untick a line.

### Reading a sheet, for an import or a revised report
- Its columns are the source, the scope and the tonnes, which are never rounded. Empty cells after those are ignored, and any other is a problem. Only its first row can be headings, and the dialog then quotes that row.
- It's split by whichever of tab, comma, semicolon and bar turns the most rows into lines, and by the earliest of those on a tie. If none gives a line, the problems are those of the likeliest one.
- A quote is an ordinary character in a cell that doesn't begin with one. A quote that begins a cell has to close at its end, and is refused if it would join rows together, or if a space comes before it.

### Revised reports
- A row matches the line that it would duplicate, which keeps its number and spelling, and the other rows become new lines, in the report's order. A line that's neither claimed nor checked is removed if it's missing.
- A report is refused if it changes or omits a claimed line, and the refusal names each such line and its holder. It's also refused if it changes nothing, has no lines, a problem or a duplicate, or would leave too many lines. A refusal keeps the text and the reason.
- Before saving, the lead sees each difference, how many lines are unchanged, and the totals and verdict that would follow. Missing checked lines come first, then the audit's other lines by number, and then the new ones. A missing checked line that's already at 0 t counts as unchanged.
- A difference has changed if its line has since been renamed, edited or checked. Other work, such as a result for an unchanged line, doesn't stop the save, though it may move the totals. If a claim, a spot check or a sign-off has blocked the report while it was on the screen, the first try after that is refused too.
- The history folds away a list of more than 10 differences.
- Results and All lines show the figure first checked wherever it differs from today's, and the download has it for every checked line, in its last column.

### Spot checks
- A spot check may take another line off the list, which is still the fewest lines that would be enough. With 50 t of allowance and lines of 40 t and 30 t, a spot check on the 30 t line lists it in place of the 40 t one.
- Its line is labelled "Spot check", with the reason, only on the work list and All lines, also while it's claimed. Searching All lines finds that reason.
- It can be withdrawn while its line is claimed. A withdrawal is refused if the spot check's reason isn't the one that the lead saw.
- A removal or a revised report that would remove lines with spot checks is refused whole, and names each of them with its scope.

### Totals and the download
- When the errors cleared by revisions or the total taken out is above 0 t, the whole team sees it on the first screen, the work list and All lines, and it's in the sign-off's question and its entry in the history. The errors cleared are also on Results. A sign-off is refused if either has changed since the lead saw it. They're always the download's last two rows, in that order.
- Each of an audit's totals is whole on screen from 320 px up, and plain digits in the download, at any size that the limits allow.
- In the download, a source, a name or a note that a spreadsheet would take for a formula, a date such as 3-4 or a number such as 007 begins with an apostrophe.

### People
- Leads and admins see everyone's email address, and assistants see only names.
- Someone who asks for a name that's taken is told to add an initial. Anyone who joins can therefore find out that a name is in use, or take it first.
- If someone's name has changed since an entry in the history, it shows both, as in "Ann (now Ann Whitlock)".
- A lead can invite an assistant, and send an assistant's invitation again, which keeps the name that it had.
- Withdrawing an invitation frees its address, so that person can join, or a lead can invite them afresh, on no team. To keep someone out, an admin disables them, and inviting them again is then refused.
- A withdrawn invitee stays on their teams as "A withdrawn invitee", even on a signed audit. Changes to accounts don't go in an audit's history.
- A further admin from the settings is called "Admin 2", and so on.
