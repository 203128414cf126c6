// Who may see and do what. Queries and mutations get their rows from these functions, and don't
// test the user themselves.
import calls
import server/backend { User }
import server/private_rows { Private, Reader }
import ../share/figures { Figure }
import ./roles { Role }
import ./state { Audit, Line, State }

// Someone who has been let into one audit. Only this module can make one.
pub check Viewer {
  reader: Reader,
  pub readonly user_id: Text,
  is_lead: Bool,
  pub readonly audit: Audit,
}

// A stranger gets the same answer whether or not the audit exists.
pub fn viewer(db: State, user: User, audit_id: Str) -> Viewer {
  claim succeeds
    == (db.audits.get(audit_id) is some(saved)
      and (saved.team.has(user.id) or user.role >= Role.admin.rank()))
  claim if succeeds { result.reader.owner == audit_id }

  if db.audits.get(audit_id) is some(audit) and audit.admits(user.id, user.role) {
    is_lead = user.role >= Role.lead.rank()
    return Viewer { reader: private_rows.read_as(audit_id), user_id: user.id, is_lead, audit }
  }

  fail calls.not_found("That audit doesn't exist, or you aren't on its team.")
}

// One for each audit that the user may see, newest first.
pub fn viewers(db: State, user: User) -> List<Viewer> {
  claim if succeeds {
    every found in result { is_let_in(found, db, user) }
  }

  var found = List<Viewer>()
  for row in db.audits.all().reversed() {
    invariant every earlier in found { is_let_in(earlier, db, user) }

    if row.value().admits(user.id, user.role) { found.push(viewer(db, user, row.key())) }
  }

  found
}

spec fn is_let_in(found: Viewer, db: State, user: User) -> Bool {
  identical(db.audits.row(found.reader.owner), some(found.audit))
    and (found.audit.team.has(user.id) or user.role >= Role.admin.rank())
}

// For a change that anyone on the team may make.
pub fn worker(db: State, user: User, audit_id: Str) -> Viewer {
  found = viewer(db, user, audit_id)
  if not found.may_work() {
    fail calls.invalid("This audit has been signed off. A lead has to reopen it first.")
  }

  found
}

// For a change that only a lead may make.
pub fn lead(db: State, user: User, audit_id: Str) -> Viewer {
  found = worker(db, user, audit_id)
  found.check_leads()
  found
}

pub fn audit_to_reopen(db: State, user: User, audit_id: Str) -> Audit {
  found = viewer(db, user, audit_id)
  found.check_leads()
  if not found.may_reopen() { fail calls.invalid("This audit is already open.") }
  found.audit
}

fn Viewer.check_leads(self) {
  if not @is_lead { fail calls.forbidden("Only a lead auditor can do that.") }
}

// ## What a viewer may do
// The page is sent these answers, so it offers only what the server would allow.

fn Viewer.may_work(self) -> Bool { @audit.sign_off is none }
pub fn Viewer.may_manage(self) -> Bool { @is_lead and @may_work() }
pub fn Viewer.may_reopen(self) -> Bool { @is_lead and not @may_work() }

pub fn Viewer.is_user(self, user_id: Str) -> Bool { @user_id == user_id }

pub fn Viewer.holds(self, line: Line) -> Bool { line.is_held_by(@user_id) }

// Whether the viewer may release this person's claims and correct their results.
pub fn Viewer.answers_for(self, user_id: Str) -> Bool {
  @may_work() and (@is_lead or @is_user(user_id))
}

// ## What a viewer may read

pub fn Viewer.audit_id(self) -> Str { @reader.owner }

pub fn Viewer.open<T: Copy + Owned>(self, stored: Private<T>) -> T {
  stored.read(@reader) else panic("that row is another audit's")
}

pub fn Viewer.line(self, db: State, number: Int) -> Line {
  stored =
    db.lines.get((@audit_id(), number)) else fail calls.not_found("That line has been removed.")
  line = @open(stored)
  prove identical(state.line_in(db.lines.row((@audit_id(), number))), some(line))
  line
}

// By number.
pub fn Viewer.lines(self, db: State) -> Map<Int, Line> {
  claim every number: Int {
    result.get(number) == state.saved_line(db.lines, @audit_id(), number)
  }

  claim every number: Int {
    db.lines.row((@audit_id(), number)) is none or result.has(number)
  }

  Map.of(state.rows_under(db.lines, @audit_id()), ((key, stored)) => (key.1, @open(stored)))
}

pub fn Viewer.figures(self, db: State) -> List<Figure> {
  // These are the very figures that `State.rules` goes by.
  claim identical(result, state.figures_in(db.lines, private_rows.read_as(@audit_id())))

  state.figures_in(db.lines, @reader)
}

pub fn Viewer.has_begun(self, db: State) -> Bool {
  claim result == state.work_has_begun(@audit, db.lines, @audit_id())

  @audit.has_begun(@figures(db))
}
