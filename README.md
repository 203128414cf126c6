# How Much More to Check

A work list for carbon audits. A lead auditor enters or imports a company's reported emissions, and sets an allowance for what may remain unchecked or wrong. The app lists the fewest lines to check, largest first. Assistants claim them and enter what the evidence supports, and each error uses up allowance. A lead can also ask for a spot check on a line of any size. When the errors and the unchecked tonnes fit, and no spot check stands, the lead signs off. If the company reissues its report, the lead takes that in, and each error is measured from its new figure. Once work has begun, removing or lowering a line needs a reason, and adds to a total that the sign-off shows. Each audit keeps a history, and can be downloaded as a spreadsheet.

## Starting it
This needs Node 22.15 or later.

    ADMIN_EMAIL=you@example.com ADMIN_PASSWORD=a-password stet run --watch

Sign in at http://127.0.0.1:8081 and start an audit. Invite colleagues under People, and add them on the audit's Team tab. `stet run` prints the mail that it would send. Anyone can join, but sees nothing until they're on a team. Admins make people lead auditors, disable and enable accounts, withdraw invitations and see every audit. They can also demote or disable each other.

An import or a revised report is split by whichever of tab, comma, semicolon and bar turns the most rows into lines, and by the earliest of those on a tie. If none gives a line, the problems are those of the likeliest one.

The app has three limits to know of:
- A pasted "1,500" is 1,500 t, unless semicolons separate the cells. So cells from a sheet with a decimal comma and three decimals are read 1,000 times too large.
- Look-alike names, such as "Iena" for "lena", aren't refused. A letter from another alphabet, or another kind of hyphen, also makes a different name for a line, so a revised report then calls that line missing.
- An earlier release may have saved two lines in one scope whose names differ only in spacing or invisible characters. Such an audit works as before, but refuses a revised report, giving both lines' numbers, until one is renamed or removed. A checked line can't be, so if both are checked, it can't take a revised report at all.

For an audit that was saved before the app kept "Taken out since work began", that total starts at 0 t, whatever was removed or lowered earlier. Its work has begun if it has a claimed or checked line. A result that was saved before the app took revised reports counts as first checked against the figure that its line had then. An audit that was signed before the app kept its people's names shows today's names, also in its download, until it's reopened and signed again. Once this release has saved a change, going back to an earlier one takes a backup.

NOTES.md has the rules and the open questions. In the code, start with share/figures.stet and share/work_list.stet for the arithmetic, src/state.stet and src/rules.stet for the data and its rules, and src/access.stet for who may do what. The screens are in site/src/.

## What's proved
`stet prove` shows all of this. The proofs take the store's and the sign-in library's word for what they do, and say nothing of a call that panics. Below, a *free* line is one that's neither claimed nor checked, and a *lead* is a lead auditor on the audit's team, or an admin.

**The arithmetic,** for any lines and any allowance (share/):
- The errors' total is the sum of their sizes, so none cancels another.
- "Errors cleared by revisions" adds up how much smaller each checked line's error is than it would be against the figure first checked. One that got worse counts as 0.
- The work is called complete exactly when there are lines, none has a spot check, and the errors plus all unchecked tonnes, claimed or not, fit the allowance. It's called out of reach exactly when the errors alone exceed it.
- The list has every free line that has a spot check. It takes the other free lines largest first, the earlier of two equal ones first, and none of 0 t. The whole list is in that order.
- The list is just long enough, counting on the claimed lines being checked. The free lines that it leaves out fit in what the errors have left of the allowance, and no shorter list that has the spot checks would do that.

**What the server sends** (src/state.stet, src/audits.stet and src/board.stet). These proofs stop at the reply, and don't cover the page or the download.
- An audit's errors, unchecked tonnes, errors cleared, verdict and count of lines to check come from that arithmetic, on its saved allowance and each of its saved lines once. The rules below go by the same figures. Its total taken out is the saved one.
- Each saved line is sent once, in the list's order, with its true error, the figure that it was first checked against, and any spot check's reason.
- A signed audit's signer, and each result's author, are sent under the names that its sign-off saved.
- A line is marked to check exactly when it's on the list, and as one's own claim exactly when one holds it. A claimed line that has a spot check is never marked as no longer needed.

**Every change that the server can make** (src/rules.stet):
- Only a lead changes an audit's terms, team or reported lines. Only its team and the admins change its lines in any other way.
- A line is only claimed from the list, and for oneself.
- A claim ends only when its holder ends it or a lead takes the line back, in a change that touches no other line and no allowance. So a change in the list never takes a line away.
- No audit is deleted. Nobody is taken off a team while they hold a line, or takes themselves off. A holder can still lose access, if their account is disabled or they were only there as an admin, and the line is then theirs until a lead takes it back.
- Only its holder enters a line's first result, and only that result's author or a lead corrects it. A checked line stays checked, and keeps its name, its scope and the figure that it was first checked against. What was reported can't change while a line is claimed.
- A checked line's tonnes only change by a lead's revised report, whose entry in the history has a reason and a list of differences. A revised report alters no result, and touches no claimed line.
- No error shrinks without a reason in the history. Changing the allowance and reopening an audit each need one too.
- A correction needs a new note, and that note goes in the history.
- An audit's work has begun once it has a claimed or checked line, and stays begun. From then on, removing or lowering a line needs a reason in the history, and the total taken out grows by exactly the tonnes that left, whatever the same change adds or raises. Nothing else changes that total.
- Only a lead asks for a spot check, on a free line, and its reason goes in the history. Asking changes nothing else in that line.
- A spot check stands, with its reason, until its line has a result or a lead withdraws it with a reason in the history. Until then the line can't be removed, though its name, scope and tonnes can change. Withdrawing changes nothing else in any line.
- An audit is only signed off when it's complete, no line is held and no spot check stands, and it can't then change until it's reopened.
- A sign-off saves the names that its signer, and whoever entered each result, had then.
- Every change to an audit adds an entry to its history, with its maker's account, their name at the time, and the time. No entry is edited or removed.
- Nobody takes a name that someone else has, or one that isn't legible. Look-alike letters count as different. Only an admin changes or removes someone else's name.

Those rules are also checked as each change is saved, but not on rows that an earlier release saved. Two parts of them are only tested:
- Judging text. A reason or a new note has to show something, and a name has to be legible. Notes and names are compared without their case, spaces or invisible characters. share/legibility.stet decides all of that.
- That the reason in the history is the one that was typed. That's proved just for a correction and for asking for a spot check.

**That valid work is accepted** (src/acceptance.stet), while an audit is open:
- Anyone on its team can claim a listed line, and its holder can enter its result.
- A lead can ask for a spot check on a free line that has none, and withdraw one that they've seen.
- A lead who has seen the current totals can sign off complete work, if no line is held.
- A result, a correction, a spot check, an edited line or a new allowance is saved as it was sent.

**Revised reports** (src/acceptance.stet and src/revising_proofs.stet). Once one is saved, each of its rows has a matching line with its figure. Every other line is a checked one that the report left out, and is at 0 t. That rows are matched to the right lines, by scope and name, is only tested, on names drawn with every kind of white space and many invisible characters. So is that a good report is accepted, and that no row gives two lines.

**Accounts** (src/main.stet and src/acceptance.stet). Only an admin's call disables or enables an account, or withdraws an invitation.

**Privacy.** Only an audit's team and the admins are let in to read its lines and history, or find it on their first screen. Anyone else who is signed in and names it, in any of the calls that src/privacy.stet lists, gets the refusal that they'd get if it didn't exist. That says nothing of timing.

**Importing.** Each row that's read from a sheet gives a line or a problem, apart from at most one header. That doesn't show that a good sheet is accepted, or read rightly. Choosing the separator, splitting the text into rows, skipping blank ones, choosing the header and reading the cells are only tested.

## What's only tested
- That the other changes are accepted when they should be, which line "Claim the largest" takes, which other claims are marked as no longer needed, and which buttons someone is offered. In random runs, three people try every kind of move on an audit's lines, spot checks, revised reports, allowance, team and sign-off, allowed or not, against a model that tries every choice of lines (src/random_runs.tests).
- That work doesn't begin before the first claim, and that the history keeps a removed or lowered line's old figures.
- The differences, counts and totals that a lead sees before saving a revised report, that it's refused if the differences have changed or there are none, that the history lists them all, and the order of the new lines. So is the count of lines that would be listed if every error were corrected.
- Who can give a role or invite someone, that an invitation which a lead sends again changes no role and enables nobody, and that an admin's changes to accounts are accepted. The proofs take each person's role as given.
- That a new audit and new lines are saved as they were sent, and that the first screen leaves out none of someone's audits.
- The reported total, how the errors divide into overstated and understated, the note that's shown with a line, and any name that no sign-off has saved.
- That a signed audit's download stays the same, and that its Team tab has the saved names. The random runs have people rename themselves, and compare the download after each move.
- The limit on an audit's lines, that their names differ, that a batch is added or removed whole, and that numbers aren't used again.
- The wording of the history and of each refusal, with the lines and scopes that they name, and that the History tab shows every entry, and someone's new name.
- That no other reply, such as one about their own audit, tells a stranger of an audit's name, allowance, lines or findings.
- Screens that are behind, lost replies, crashes and restarts, and people acting at once, in about ten orders for each race.
- All of the page, with its figures, its drawings and the typing that it keeps, and the downloaded spreadsheet and accounts. That large totals fit the screen is measured in Chromium, at six widths from 320 px.

`stet test --scripts` runs the tests, some of which need Chromium, with an audit, revised reports and spot checks of the largest size through the built server, which it also starts on data from an earlier release. src/showcase.tests has a realistic audit for screenshots.

## Stet's parts
The page uses the starter's look, extra/data_table, dialogs, toasts, tabs, menus, tooltips, `MultiSelect`, drafts, uploads' file button, avatars and icons. It leaves out data_table's grid, since each edit to a figure should be a deliberate entry in the history, and uploads' queue, since a sheet is read in the browser. A revised report's differences are figures matched by scope and name, so they're in a data table, and not extra/diff_view, which compares text. Nothing is ordered by hand, so there's no extra/sortable, and there are too few commands for shortcuts. There's no part for charts, so those are plain markup.

## Putting it online
Stet's pages are experimental, and `stet doc KNOWN.pages` lists their known bugs.

For a hosting service, run `stet release --verify --target x86_64-linux-gnu` and then `stet deploy docker`, which adds a Dockerfile and out/backup. Ship everything in out/, and give it these settings. `stet doc DEPLOY BACKUPS` has the rest.
- HOST=0.0.0.0 serves other machines, and PORT is 8080 by default. HOSTS lists the names that people call it by, separated by commas, such as notes.example.com or a router's nas.lan or nas.fritz.box. The server refuses any other, apart from an address or a local name such as localhost.
- STET_BEHIND_PROXY=https says that a proxy in front of it handles TLS. With no proxy, as on a local network, set it to `none`. Passwords and cookies then travel unencrypted.
- DATA is the folder that it saves in, which has to be on a disk that lasts. After the first start, set DATA_THERE=1, so that it won't start empty if that disk is missing. Back it up with `out/backup --from FOLDER --to NEW_FOLDER`, and never with cp.
- ADMIN_EMAIL and ADMIN_PASSWORD add an admin. Use an address that's yours, since its mail can reset the password. If no admin can sign in, a new address adds another.
- SMTP is the mail relay's HOST:PORT, and SMTP_LOGIN is user:password@HOST if it needs a login. MAIL_FROM is the sender's address, and SITE_URL is where a mail's links lead.
