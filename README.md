# How Much More to Check

A work list for carbon audits. A lead auditor enters or imports a company's reported emissions, and sets an allowance for what may remain unchecked or wrong. The app lists the fewest lines to check, largest first. Assistants claim them and enter what the evidence supports, and each error uses up allowance. A lead can also ask for a spot check on a line of any size. When the errors and the unchecked tonnes fit, and no spot check stands, the lead signs off. If the company reissues its report, the lead takes that in, and each error is measured from its new figure. Once work has begun, removing or lowering a line needs a reason, and adds to a total that the sign-off shows. Each audit keeps a history, and can be downloaded as a spreadsheet.

## Starting it
This needs Node 22.15 or later.

    ADMIN_EMAIL=you@example.com ADMIN_PASSWORD=a-password stet run --watch

Sign in at http://127.0.0.1:8081 and start an audit. Invite colleagues under People, and add them on the audit's Team tab. `stet run` prints the mail that it would send. Anyone can join, but sees nothing until they're on a team. Admins make people lead auditors, disable and enable accounts, withdraw invitations and see every audit. They can also demote or disable each other.

It has two limits to know of:
- A pasted "1,500" is 1,500 t, unless semicolons separate the cells. So cells from a sheet with a decimal comma and three decimals are read 1,000 times too large.
- Look-alike names, such as "Iena" for "lena", aren't refused.

For an audit that was saved before the app kept "Taken out since work began", that total starts at 0 t, whatever was removed or lowered earlier. Its work has begun if it has a claimed or checked line. A result that was saved before the app took revised reports counts as first checked against the figure that its line had then. Once this release has saved a change, going back to an earlier one takes a backup.

NOTES.md has the rules and the open questions. In the code, start with share/figures.stet and share/work_list.stet for the arithmetic, src/state.stet and src/rules.stet for the data and its rules, and src/access.stet for who may do what. The screens are in site/src/.

## What's proved
`stet prove` shows all of this. The proofs take the store's and the sign-in library's word for what they do, and say nothing of a call that panics.

**The arithmetic,** for any lines and any allowance (share/):
- The errors' total is the sum of their sizes, so none cancels another.
- The errors cleared are the sum of how much smaller each checked line's error is than it would be against the figure first checked, with 0 for one that got worse.
- The work is called complete exactly when there are lines, none has a spot check, and the errors plus all unchecked tonnes, claimed or not, fit the allowance. It's called out of reach exactly when the errors alone exceed it.
- The list has every unclaimed spot check. Of the other unclaimed lines it takes the largest first, the earlier of two equal ones, and none of 0 t, and all of it is in that order. Those that it leaves out fit in what the errors have left of the allowance, and no choice of fewer lines that has the spot checks would do that.

**What the server sends** (src/state.stet, src/audits.stet and src/board.stet):
- The arithmetic is given each of an audit's saved lines once, with its saved amounts and spot check, and no other line. The rules below go by the same figures.
- An audit's totals, verdict and count of lines to check are the proved ones, for its saved allowance, and its total taken out is the saved one.
- Each saved line is sent once, in the list's order. It's marked to check exactly when it's on the list, as one's own claim exactly when one holds it, and with its true error and the figure that it was first checked against. It has its spot check's reason, and a claimed line that has one isn't marked as no longer needed. The proof stops at the reply, and doesn't cover the page or the spreadsheet.

**Every change that the server can make** (src/rules.stet):
- Only a lead on its team, or an admin, changes an audit's terms, team or reported lines. Nobody else outside the team changes its lines at all.
- A line is only claimed from the list, and for oneself.
- A claim ends only when its holder ends it or a lead takes the line back, in a change that touches no other line and no allowance. So a change in the list never takes a line away.
- No audit is deleted. Nobody is taken off a team while they hold a line, or takes themselves off. A holder can still lose access, if their account is disabled or they were only there as an admin, and the line is then theirs until a lead takes it back.
- Only its holder enters a line's first result, and only that result's author or a lead corrects it. A checked line stays checked, and keeps its name, its scope and the figure that it was first checked against. What was reported can't change while a line is claimed.
- A checked line's tonnes only change by a revised report, which to the rules is a lead's change whose entry in the history lists differences and has a reason that can be seen. Such a change alters no result, and touches no claimed line.
- No error shrinks without a reason in the history that can be seen.
- A correction has a note that can be seen and doesn't read like the old one, which goes in the history. A new allowance and a reopening each have a reason there that can be seen.
- An audit's work has begun once it has a claimed or checked line, and stays begun. From then on, a change that removes or lowers a line has a reason in the history that can be seen, and the total taken out grows by exactly the tonnes that left, whatever the same change adds or raises. Nothing else changes that total.
- Only a lead asks for a spot check, on a line that's neither claimed nor checked, and with a reason that can be seen, which goes in the history. Asking changes nothing else in that line.
- A spot check and its reason stay, and so does its line, until that line has a result or a lead withdraws it. A withdrawal has a reason in the history that can be seen, and changes nothing else in any line.
- An audit is only signed off when it's complete, no line is held and no spot check stands, and it can't then change until it's reopened.
- Every change to an audit adds an entry to its history, with its maker's account, their name at the time, and the time. No entry is edited or removed.
- Nobody takes a name that reads like someone else's, or one that isn't legible. Only an admin changes or removes someone else's name.

What can be seen, is legible or reads alike is decided in share/legibility.stet, which is only tested. These rules are also checked as each change is saved. They don't look at rows that an earlier release saved.

**That valid work is accepted** (src/acceptance.stet). While an audit is open, anyone on its team can claim a listed line, its holder can enter its result, a lead can ask for a spot check on a free line that has none or withdraw one that they've seen, and a lead who has seen the current totals can sign off complete work with no line held. A result, a correction, a spot check, an edited line or a new allowance is saved as it was sent.

**Revised reports** (src/acceptance.stet and src/revising_proofs.stet). Once one is saved, each of its rows has a line with its scope, name and figure. Every line matches a row in that way, or else is checked, missing from the report and at 0 t. Names are compared by the library's `unicode.name_key`. That a good report is accepted, and that no row gives two lines, are only tested.

**Accounts** (src/main.stet and src/acceptance.stet). Only an admin's call disables or enables an account, or withdraws an invitation.

**Privacy.** Only an audit's team and the admins are let in to read its lines and history, or find it on their first screen. Anyone else who is signed in and names it, in any of the calls that src/privacy.stet lists, gets the refusal that they'd get if it didn't exist. That says nothing of timing.

**Importing.** Each row that's read from a sheet gives a line or a problem, apart from at most one header. Splitting the text into rows, skipping blank ones, choosing the header and reading the cells are only tested.

## What's only tested
- That the other changes are accepted when they should be, which line "Claim the largest" takes, which other claims are marked as no longer needed, and which buttons someone is offered. In random runs, three people try every kind of move on an audit's lines, spot checks, revised reports, allowance, team and sign-off, allowed or not, against a model that tries every choice of lines (src/random_runs.tests).
- That work doesn't begin before the first claim, that the reason in the history is the one that was typed, and that the history keeps a removed or lowered line's old figures.
- The differences, counts and totals that a lead sees before saving a revised report, that it's refused if the differences have changed or there are none, that the history lists them all, and the order of the new lines. So is the count of lines that would be listed if every error were corrected.
- Who can give a role or invite someone, that an invitation which is sent again changes no role and enables nobody, and that an admin's changes to accounts are accepted. The proofs take each person's role as given.
- That a new audit and new lines are saved as they were sent, and that the first screen leaves out none of someone's audits.
- The reported total, and how the errors divide into overstated and understated.
- The limit on an audit's lines, that their names differ, that a batch is added or removed whole, and that numbers aren't used again.
- The wording of the history and of each refusal, with the lines that they name, and that the history shows someone's new name.
- That no other reply, such as one about their own audit, tells a stranger of an audit's name, allowance, lines or findings.
- Screens that are behind, lost replies, crashes and restarts, and people acting at once, in about ten orders for each race.
- All of the page, with its figures, its drawings and the typing that it keeps, and the downloaded spreadsheet and accounts.

`stet test --scripts` runs the tests, with an audit, revised reports and spot checks of the largest size through the built server. src/showcase.tests has a realistic audit for screenshots.

## Stet's parts
The page uses the starter's look, extra/data_table, dialogs, toasts, tabs, menus, tooltips, `MultiSelect`, drafts, uploads' file button, avatars and icons. It leaves out data_table's grid, since each edit to a figure should be a deliberate entry in the history, and uploads' queue, since a sheet is read in the browser. A revised report's differences are figures matched by scope and name, so they're in a data table, and not extra/diff_view, which compares text. Nothing is ordered by hand, so there's no extra/sortable, and there are too few commands for shortcuts. There's no part for charts, so those are plain markup.

## Putting it online
Stet's pages are experimental, and `stet doc KNOWN.pages` lists their known bugs.

For a hosting service, run `stet release --verify --target x86_64-linux-gnu` and then `stet deploy docker`, which adds a Dockerfile and out/backup. Ship everything in out/, and give it these settings. `stet doc DEPLOY BACKUPS` has the rest.
- HOST=0.0.0.0 serves other machines, and PORT is 8080 by default. HOSTS lists the names that people call it by, separated by commas, such as notes.example.com or a router's nas.lan or nas.fritz.box. The server refuses any other, apart from an address or a local name such as localhost.
- STET_BEHIND_PROXY=https says that a proxy in front of it handles TLS. With no proxy, as on a local network, set it to `none`. Passwords and cookies then travel unencrypted.
- DATA is the folder that it saves in, which has to be on a disk that lasts. After the first start, set DATA_THERE=1, so that it won't start empty if that disk is missing. Back it up with `out/backup --from FOLDER --to NEW_FOLDER`, and never with cp.
- ADMIN_EMAIL and ADMIN_PASSWORD add an admin. Use an address that's yours, since its mail can reset the password. If no admin can sign in, a new address adds another.
- SMTP is the mail relay's HOST:PORT, and SMTP_LOGIN is user:password@HOST if it needs a login. MAIL_FROM is the sender's address, and SITE_URL is where a mail's links lead.
