# How Much More to Check

A work list for carbon audits. A lead auditor enters or imports a company's reported emissions, and sets an allowance for what may remain unchecked or wrong. The app lists the fewest lines to check, largest first. Assistants claim them and enter what the evidence supports, and each error uses up allowance. When the errors and the unchecked tonnes fit, the lead signs off. Each audit keeps a history, and can be downloaded as a spreadsheet.

## Starting it
This needs Node 22.15 or later.

    ADMIN_EMAIL=you@example.com ADMIN_PASSWORD=a-password stet run --watch

Sign in at http://127.0.0.1:8081 and start an audit. Invite colleagues under People, and add them on the audit's Team tab. `stet run` prints the mail that it would send. Anyone can join, but sees nothing until they're on a team. Admins make people lead auditors, see every audit, and can demote or disable each other.

NOTES.md has the rules and the open questions. In the code, start with share/figures.stet and share/work_list.stet for the arithmetic, src/state.stet and src/rules.stet for the data and its rules, and src/access.stet for who may do what. The screens are in site/src/.

## What's proved
`stet prove` shows these for any lines and any allowance:
- The errors' total is the sum of their sizes, so none cancels another.
- The work is called complete exactly when there are lines, and the errors plus all unchecked tonnes, claimed or not, fit the allowance. It's called out of reach exactly when the errors alone exceed it.
- The list takes the largest unclaimed lines first. Those that it leaves out fit in what the errors have left of the allowance, and no choice of fewer lines would do that.

It shows these for every change that the server can make:
- Only a lead on its team, or an admin, changes an audit's terms, team or reported lines. Nobody else outside the team changes its lines at all.
- A line is only claimed from the list, and for oneself.
- A claim ends only when its holder ends it or a lead takes the line back, in a change that touches no other line and no allowance. So a change in the list never takes a line away.
- Only its holder enters a line's first result, and only that result's author or a lead corrects it. A checked line stays checked, and what was reported can't change while a line is claimed or checked.
- An audit is only signed off when it's complete and no line is held, and it can't then change until it's reopened.
- Every change to an audit adds an entry to its history, under its maker's account, and no entry is edited or removed.

It also shows that only an audit's team and the admins are let in to read its lines and history.

## What's only tested
- Gathering an audit's saved lines for the arithmetic, and passing the answers on to the page. The rules about claiming from the list and signing off rely on that gathering. Random runs of work are compared with a model that tries every choice of lines.
- That the server accepts what it should, saves the amount that was sent, and words the history and each refusal rightly.
- That a stranger learns nothing of an audit's name, allowance or findings from any reply.
- Screens that are behind, people acting at once, lost replies, crashes and restarts.
- All of the page, with its figures and drawings, and importing, the spreadsheet's contents and accounts. No test presses Download.

`stet test --scripts` runs the tests, with an audit of the largest size through the built server. src/showcase.tests has a realistic audit for screenshots.

## Stet's parts
The page uses the starter's look, extra/data_table, dialogs, toasts, tabs, menus, tooltips, `MultiSelect`, uploads' file button, avatars and icons. It leaves out data_table's grid, since each edit to a figure should be a deliberate entry in the history, and uploads' queue, since a sheet is read in the browser. Nothing is ordered by hand, so there's no extra/sortable, and there are too few commands for shortcuts. There's no part for charts, so those are plain markup.

## Putting it online
Stet's pages are experimental, and `stet doc KNOWN.pages` lists their known bugs.

For a hosting service, run `stet release --verify --target x86_64-linux-gnu` and then `stet deploy docker`, which adds a Dockerfile and out/backup. Ship everything in out/, and give it these settings. `stet doc DEPLOY BACKUPS` has the rest.
- HOST=0.0.0.0 serves other machines, and PORT is 8080 by default. HOSTS lists the names that people call it by, separated by commas, such as notes.example.com or a router's nas.lan or nas.fritz.box. The server refuses any other, apart from an address or a local name such as localhost.
- STET_BEHIND_PROXY=https says that a proxy in front of it handles TLS. With no proxy, as on a local network, set it to `none`. Passwords and cookies then travel unencrypted.
- DATA is the folder that it saves in, which has to be on a disk that lasts. After the first start, set DATA_THERE=1, so that it won't start empty if that disk is missing. Back it up with `out/backup --from FOLDER --to NEW_FOLDER`, and never with cp.
- ADMIN_EMAIL and ADMIN_PASSWORD add an admin. Use an address that's yours, since its mail can reset the password. If no admin can sign in, a new address adds another.
- SMTP is the mail relay's HOST:PORT, and SMTP_LOGIN is user:password@HOST if it needs a login. MAIL_FROM is the sender's address, and SITE_URL is where a mail's links lead.
