# How Much More to Check

This is a web app for a team that audits a company's reported carbon emissions. Checking every figure would take too long, so the app tells the team how much more they have to check.

A lead auditor enters the report as lines, in whole tonnes, and sets an *allowance* for what may remain unchecked or wrong. The app lists the fewest lines that would be enough, largest first. Assistants claim those lines, look at the evidence elsewhere, and enter the amounts that they can support. Each error uses up allowance, and may lengthen the list. When the errors and the unchecked tonnes fit the allowance, the lead signs off.

SPEC.md is the owner's brief, and NOTES.md has the detailed rules.

## Running an audit
You need Stet, and Node 22.15 or later. Start the server from this folder:

    ADMIN_EMAIL=admin@example.com ADMIN_PASSWORD=a-password stet run --watch

In this example, the admin does the whole audit alone.

1. Open http://127.0.0.1:8081, and sign in with that address and password.
2. Press **New audit**. Enter `Acme` as the company, `2026` as the period and `100` as the allowance, and press **Start audit**.
3. Press **Enter the lines**, and then **Import**. Paste these rows, which each have a source, its scope and its tonnes, and press **Add these lines**.

       Gas,1,900
       Fleet,1,500
       Freight,1,300
       Waste,1,40
       Travel,1,30

4. Go to **Work list**. Gas, Fleet and Freight are listed. Waste and Travel come to 70 t, so they can stay unchecked.
5. Press **Claim the largest**, which gives you Gas. Enter `880` as the supported tonnes, and press **Save result**.
6. Do the same for Fleet, with `515`. One line was 20 t too high and the other 15 t too low, so the errors are 35 t. That leaves only 65 t of the allowance, and Waste joins the list.
7. Do the same for Freight with `300`, and for Waste with `40`. Now 30 t is unchecked and 65 t is in doubt, and the page says "Enough has been checked".
8. Press **Sign off**, and then **Sign**. **History** shows each step, and **Download** on **All lines** saves the audit as a spreadsheet.

### With a team
Invite colleagues under **People**, and add them on the audit's **Team** tab. `stet run` prints the mail that it would send. Anyone can join, but sees nothing until they're on a team.

Admins make people lead auditors, disable and enable accounts, withdraw invitations and see every audit. They can also demote or disable each other.

### What else a lead can do
- A lead can ask for a *spot check* on a line of any size. That line is then listed, and the work isn't complete while the spot check stands.
- If the company reissues its report, the lead takes it in as a *revised report*. Each error is then measured from its new figure.
- A lead can edit or remove a line that's neither claimed nor checked. Once work has begun, removing or lowering one needs a reason, and adds to a total that the sign-off shows.

## What's proved
`stet prove` shows all of this section. The proofs take the store's and the sign-in library's word for what they do, and say nothing of a call that panics. They stop at the server's reply, so the page and the download are only tested.

Below, a *free* line is one that's neither claimed nor checked, and a *lead* is a lead auditor on the audit's team, or an admin.

### The brief's promises
The first four hold for any lines and any allowance (share/figures.stet and share/work_list.stet), and the last for every change that the server can make (src/rules.stet).

- **Errors never cancel.** Their total is the sum of their sizes.
- **The work is only complete when everything fits.** It's called complete exactly when there are lines, none has a spot check, and the errors plus all unchecked tonnes, claimed or not, fit the allowance.
- **The app knows when checking can't suffice.** The work is called out of reach exactly when the errors alone exceed the allowance.
- **The list has the fewest lines, largest first.**
  - It has every free line that has a spot check. It takes the other free lines largest first, the earlier of two equal ones first, and none of 0 t. The whole list is in that order.
  - It's just long enough, counting on the claimed lines being checked. The free lines that it leaves out fit in what the errors have left of the allowance, and no shorter list that has the spot checks would do that.
- **A change in the list never takes a line from its holder.** A claim ends only when its holder ends it or a lead takes the line back, in a change that touches no other line and no allowance.

### What the server sends
These are proved in src/audits.stet, src/board.stet, src/state.stet and share/figures.stet.

- An audit's errors, unchecked tonnes, errors cleared, verdict and count of lines to check come from the proved arithmetic, on its saved allowance and each of its saved lines once. The rules below go by the same figures. Its total taken out is the saved one.
- "Errors cleared by revisions" adds up how much smaller each checked line's error is than it would be against the figure first checked. One that got worse counts as 0.
- Each saved line is sent once, in the list's order, with its true error, the figure that it was first checked against, and any spot check's reason.
- A line is marked to check exactly when it's on the list, and as one's own claim exactly when one holds it. A claimed line that has a spot check is never marked as no longer needed.
- A signed audit's signer, and each result's author, are sent under the names that its sign-off saved.

### Every change that the server can make
The code has these rules under the same headings, in src/state.stet and src/rules.stet. They're also checked as each change is saved.

- **People's names**
  - Nobody takes a name that someone else has, or one that isn't legible.
  - Only an admin changes or removes someone else's name.
- **Audits and their teams**
  - Only a lead changes an audit's terms or team, and no audit is deleted.
  - Nobody is taken off a team while they hold a line, or takes themselves off.
- **Reported lines**
  - Only a lead changes what was reported, and only the team and the admins change a line in any other way.
  - What was reported can't change while a line is claimed. A checked line keeps its name and its scope.
- **Claiming lines**
  - A line is only claimed from the list, and for oneself. It then stays with its holder, as the brief promises.
- **Results**
  - Only its holder enters a line's first result, and only that result's author or a lead corrects it.
  - A checked line stays checked, and keeps the figure that it was first checked against.
  - A correction needs a new note, and that note goes in the history.
- **Revised reports**
  - A checked line's tonnes only change by a lead's revised report, whose entry in the history has a reason and a list of differences.
  - A revised report alters no result, and touches no claimed line.
- **Tonnes that are taken out**
  - An audit's work has begun once it has a claimed or checked line, and stays begun.
  - From then on, removing or lowering a line needs a reason in the history. The total taken out grows by exactly the tonnes that left, whatever the same change adds or raises. Nothing else changes that total.
- **Spot checks**
  - Only a lead asks for one, on a free line, and its reason goes in the history. Asking changes nothing else in that line.
  - It stands, with its reason, until its line has a result or a lead withdraws it with a reason in the history. Until then the line can't be removed, though its name, scope and tonnes can change.
  - Withdrawing changes nothing else in any line.
- **Signing off**
  - An audit is only signed off when it's complete, no line is held and no spot check stands. It can't then change until it's reopened.
  - A sign-off saves the names that its signer, and whoever entered each result, had then.
- **The history**
  - Every change to an audit adds an entry, with its maker's account, their name at the time, and the time. No entry is edited or removed.
  - No error shrinks without a reason in the history. Changing the allowance and reopening an audit each need one too.

Two parts of those rules are only tested:
- The judging of text is only tested. A reason or a new note has to show something, and a name has to be legible. Notes and names are compared without their case, spaces or invisible characters. share/legibility.stet decides all of that.
- That the reason in the history is the one that was typed is proved for a correction and for asking for a spot check, and only tested for the rest.

### Valid work is accepted
A server that refused everything would keep the rules above. So src/acceptance.stet proves these of an audit that's open:

- Anyone on its team can claim a listed line, and its holder can enter its result.
- A lead can ask for a spot check on a free line that has none, and withdraw one that they've seen.
- A lead who has seen the current totals can sign off complete work, if no line is held.
- A result, a correction, a spot check, an edited line or a new allowance is saved as it was sent.

### Privacy and accounts
- Only an audit's team and the admins are let in to read its lines and history, or find it on their first screen.
- Anyone else who is signed in and names it, in any of the calls that src/privacy.stet lists, gets the refusal that they'd get if it didn't exist. That says nothing of timing.
- Only an admin's call disables or enables an account, or withdraws an invitation (src/main.stet and src/acceptance.stet).

### Imports and revised reports
- Each row that's read from a sheet gives a line or a problem, apart from at most one header. That doesn't show that a good sheet is accepted, or read rightly.
- Once a revised report is saved, each of its rows has a matching line with its figure. Every other line is a checked one that the report left out, and is at 0 t (src/acceptance.stet and src/revising_proofs.stet).

## What's only tested
`stet test --scripts` runs the tests, some of which need Chromium. Its scripts send an audit, revised reports and spot checks of the largest size through the built server, and start that server on data from an earlier release.

In random runs, three people try every kind of move on an audit's lines, spot checks, revised reports, allowance, team and sign-off, allowed or not. The server has to agree with a model that tries every choice of lines (src/random_runs.tests).

Only tests cover these:

- **The page**
  - All of it is tested and not proved, with its figures, its drawings, the buttons that someone is offered and the typing that it keeps. So are the downloaded spreadsheet and the screens for accounts.
  - That large totals fit the screen is measured in Chromium, at six widths from 320 px.
  - The example above is a test too (src/readme_example.tests).
- **The work**
  - Changes other than those under "Valid work is accepted" are accepted when they should be.
  - "Claim the largest" takes the right line, and the right claims are marked as no longer needed.
  - Work doesn't begin before the first claim.
- **Lines**
  - A new audit and new lines are saved as they were sent, and a batch is added or removed whole.
  - An audit keeps to its limit on lines, refuses duplicates, and never uses a line's number again.
- **Reading a sheet**
  - The separator and the header are chosen rightly, the text is split into rows, blank ones are skipped, and the cells are read rightly.
- **Revised reports**
  - A good report is accepted, no row gives two lines, and the new lines are in the report's order.
  - Rows are matched to the right lines, by scope and name. That's tried on names drawn with every kind of white space and many invisible characters.
  - The lead sees the right differences, counts and totals before saving, and the save is refused if the differences have changed or there are none.
- **What else the server sends**
  - The reported total, the split into overstated and understated, and the count of lines that would be listed if every error were corrected are right.
  - So are the note that's shown with a line, and any name that no sign-off has saved.
  - The first screen leaves out none of someone's audits.
- **Signed audits**
  - The download stays the same, and the Team tab has the saved names. The random runs have people rename themselves, and compare the download after each move.
- **The history and refusals**
  - Each entry and each refusal has the right wording, with the right lines and scopes.
  - The history keeps a removed or lowered line's old figures, and lists all of a revised report's differences.
  - The History tab shows every entry, and someone's new name.
- **Accounts and privacy**
  - Only the right people give a role or invite someone. The proofs take each person's role as given.
  - An invitation that a lead sends again changes no role and enables nobody, and an admin's changes to accounts are accepted.
  - No other reply, such as one about their own audit, tells a stranger of an audit's name, allowance, lines or findings.
- **Mishaps**
  - The app copes with screens that are behind, lost replies, crashes and restarts.
  - It copes with people acting at once, which is tried in about ten orders for each race.

## Limits
**Size**
- An audit has up to 2,000 lines, an amount is at most 10,000,000,000 t, and a file of rows is at most 1 MB.

**Spreadsheets**
- A pasted "1,500" is 1,500 t, unless semicolons separate the cells, when it's refused. So cells from a sheet with a decimal comma and three decimals are read 1,000 times too large.
- A file whose rows end in a lone CR is refused, though the Rows box shows it as good rows.
- A quoted name that has two separators before a line break is taken for rows that were joined by mistake, and is refused.
- The download doesn't mark a date that has a month's name, such as `Mar 1`, as text. A spreadsheet may turn such a source or note into a date.

**Look-alike letters**
- A letter from another alphabet, or another kind of hyphen, makes a different name, even if a reader sees no difference. So a revised report with such a name calls the old line missing, and adds a new one.
- Someone can also take a name that looks like a colleague's, such as "Iena" for "lena".

**Claims**
- Two claims can both be marked as no longer needed when only one of them can go. With 50 t allowed and claims on 40 t and 30 t, both holders are told so.
- A holder can lose access, if their account is disabled or they were only there as an admin. Nothing in the audit marks a disabled holder, and the line is theirs until a lead takes it back.

**Dialogs**
- An admin's second invitation can change the invitee's role. The dialog starts at Assistant, so leaving that alone demotes an invited lead, with no warning.
- Escape closes a revised report without asking, and its rows are gone when it's opened again.

## Data from earlier releases
Whatever an earlier release saved still opens. Once this release has saved a change, going back takes a backup. The rules above are about changes, so they aren't checked on rows that an earlier release saved.

- If an audit was saved before the app kept "Taken out since work began", that total starts at 0 t, whatever was removed or lowered earlier. Its work has begun only if it has a claimed or checked line.
- A result that was saved before the app took revised reports counts as first checked against the figure that its line had then.
- An audit that was signed before the app kept its people's names shows today's names, also in its download, until it's reopened and signed again.
- Older entries in the history may name a line without its scope, and older accounts may share a name.
- An audit may have duplicates, which are two lines in one scope whose names differ only in spacing or invisible characters.
  - Either line's tonnes or case can still be changed, but any other new name has to be free.
  - The audit refuses a revised report, giving both lines' numbers, until one is renamed or removed. A checked line can't be, so if both are checked, it can't take a revised report at all.

## The code
The server is in src/, the page is in site/src/, and what both use is in share/. These are good places to start:

- share/figures.stet and share/work_list.stet have the arithmetic.
- src/state.stet has the saved data and the list of its rules, which src/rules.stet spells out.
- src/access.stet says who may do what.
- src/firm.tests has the helpers for tests, and src/showcase.tests has a realistic audit for screenshots.

AGENTS.md has the habits to keep when you change it.

### Stet's parts
The page uses the starter's look, extra/data_table, dialogs, toasts, tabs, menus, tooltips, `MultiSelect`, drafts, uploads' file button, avatars and icons. It leaves out data_table's grid, since each edit to a figure should be a deliberate entry in the history, and uploads' queue, since a sheet is read in the browser. A revised report's differences are figures matched by scope and name, so they're in a data table, and not extra/diff_view, which compares text. Nothing is ordered by hand, so there's no extra/sortable, and there are too few commands for shortcuts. There's no part for charts, so those are plain markup.

## Putting it online
Stet's pages are experimental, and `stet doc KNOWN.pages` lists their known bugs.

For a hosting service, run `stet release --verify --target x86_64-linux-gnu` and then `stet deploy docker`, which adds a Dockerfile and out/backup. Ship everything in out/, and give it these settings. `stet doc DEPLOY BACKUPS` has the rest.
- HOST=0.0.0.0 serves other machines, and PORT is 8080 by default. HOSTS lists the names that people call it by, separated by commas, such as notes.example.com or a router's nas.lan or nas.fritz.box. The server refuses any other, apart from an address or a local name such as localhost.
- STET_BEHIND_PROXY=https says that a proxy in front of it handles TLS. With no proxy, as on a local network, set it to `none`. Passwords and cookies then travel unencrypted.
- DATA is the folder that it saves in, which has to be on a disk that lasts. After the first start, set DATA_THERE=1, so that it won't start empty if that disk is missing. Back it up with `out/backup --from FOLDER --to NEW_FOLDER`, and never with cp.
- ADMIN_EMAIL and ADMIN_PASSWORD add an admin. Use an address that's yours, since its mail can reset the password. If no admin can sign in, a new address adds another.
- SMTP is the mail relay's HOST:PORT, and SMTP_LOGIN is user:password@HOST if it needs a login. MAIL_FROM is the sender's address, and SITE_URL is where a mail's links lead.
