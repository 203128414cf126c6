# Notes

## Open questions
Each has the answer that the app gives today.

- **Are the "additional" lines on top of those that are claimed?** Yes. The list counts on claimed lines being checked, and adds the fewest others. A claimed line still counts as unchecked until its result is in.
- **What's listed once errors alone exceed the allowance?** Every unclaimed line above 0 t, so that the team can find out how far the errors go. Everyone on the audit is told that checking alone can't finish it.
- **Does an error stop counting if the company corrects its report?** No, since the brief has no such exception. The lead agrees a larger allowance, or starts a new audit of the corrected report.
- **Can a line be negative, as a removal or an offset is?** No. Enter its size, which is what's at stake while it's unchecked.
- **Can the lead take a line back from an assistant?** Yes, on purpose and one line at a time, or an absent assistant would block the audit. The list never does so.
- **Can two people have the same name?** No, since work is shown under names alone. The second is asked to add an initial. So anyone who joins can find out that a name is in use, or take it first. Accounts that already share a name keep it. A look-alike isn't refused, whether it's from another alphabet or has a capital I for a small l. The alternative is to show email addresses beside names.
- **Should lowering or removing an unchecked line need a reason?** It needs none, though a new allowance does. So a lead can complete an audit by removing its largest lines. The history has the old figures, but the sign-off and the download don't mention them.
- **Should a second person see a lead's own corrections?** Nobody has to. A lead can correct an assistant's error away, with any new note, and then sign off.
- **Should a lead be able to act on the accounts of another audit's team?** They can. Any lead can disable any assistant, even one who holds a line, and can rename or withdraw an assistant who has only been invited. A withdrawn one stays on their teams as "A withdrawn invitee", even on a signed audit. None of that goes in an audit's history. The alternative is to leave it to admins.
- **Is a pasted "1,500" fifteen hundred tonnes?** Yes, unless semicolons separate the cells. Cells that are copied from a sheet with a decimal comma and three decimals are therefore read 1,000 times too large. The alternative is to refuse every comma.

## Rules that always hold

### Who may see and do what
- A visitor sees no audit. Nor does someone who isn't on its team, unless they're an admin.
- An **assistant** sees all of each audit whose team they're on. They claim lines, hand them back, enter the amounts that they can support, and correct their own results.
- A **lead auditor** can also start an audit. On an audit whose team they're on, they enter the lines, set the allowance, choose the team, take a line back, correct any result, and sign off or reopen it. Nobody else can.
- An **admin** gives out roles, and can lead every audit, so that none is stranded when its lead leaves.

### The figures
- Every amount is a whole number of tonnes, and none is negative.
- A line's error is the distance between what was reported and what can be supported. Errors in opposite directions never cancel.
- The work is complete only when the errors plus all unchecked tonnes fit the allowance. An exact fit is enough.
- When errors alone exceed the allowance, the audit says that checking can't finish it.
- The list has the fewest further lines that would be enough, largest first.

### The work
- Only a line that's on the list can be claimed, and a line has one holder at a time.
- However the list grows or shrinks, a claimed line stays with its holder. Nobody is taken off a team while they hold a line.
- Nobody claims a line or enters a result in someone else's name, and only its holder enters a line's first result.
- Nobody takes a name that someone else has, whatever its case, spacing or invisible characters. Nor do they take one that shows nothing, or that has marks which change the direction of text.
- A line that's claimed or checked can't be edited or removed, and a checked line stays checked. So an error can't be made to vanish, except by a correction that's on the record, with its reason.
- An audit is only signed off when the work is complete and nobody holds a line. Nothing in it then changes until it's reopened.
- Every change to an audit goes in its history, under the name of whoever made it, and the history is never rewritten.

## Other rules that a user would notice
- Of two lines of the same size, the one that was entered first is listed first. A line of 0 t is never listed.
- An audit with no lines isn't complete.
- An audit has up to 2,000 lines, and an amount is at most 10,000,000,000 t.
- Each line is in scope 1, 2 or 3. Two lines in one scope can't share a name, whatever its case. Names that are spaced differently count as two.
- An import adds all of its rows or none, and never rounds. Its columns are the source, the scope and the tonnes. Only its first row can be headings, and the dialog then quotes that row. A stray quote is refused, as are two that would join rows together.
- A removed line's number isn't used again.
- Leads can claim lines too, and anyone can hold several.
- A claimed line is marked as no longer needed when handing it back would add nothing to the list.
- Correcting a result, changing the allowance and reopening an audit each need a reason. Invisible characters aren't one, and nor is the note that a result already had, whatever its case or spacing. A corrected result is in the corrector's name.
- An unsaved result, and the people picked for a team, stay on the device until they're saved or discarded, or the person signs out. They may also go when a session expires. If a line is handed or taken back, what was typed for it is shown above the work list.
- In the download, a source, a name or a note that a spreadsheet would take for a formula, a date such as 3-4 or a number such as 007 begins with an apostrophe.
- A lead can't take themselves off a team.
- A signed audit's team is frozen with the rest of it. To shut someone out, reopen it or disable their account.
- An audit can be renamed, but not deleted.
- If someone's name has changed since an entry in the history, it shows both, as in "Ann (now Ann Whitlock)".
- A further admin from the settings is called "Admin 2", and so on.
- Leads and admins see everyone's email address. Assistants see only names.
