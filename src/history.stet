// Each audit's record of who did what, and when.
import server/backend { Tx, User }
import server/private_rows { Private }
import ./access
import ./account
import ./state { Entry, State }

// `deed` follows the person's name, as in "added Bo to the team". `detail` spells out what it
// only sums up, as `differences` does for a revised report, and `note` is in their own words.
pub fn record(
  edit db: State,
  edit tx: Tx,
  audit_id: Str,
  deed: Str,
  detail: Str = "",
  take differences: List<Text> = [],
  note: Str = "",
) {
  name = account.name_of(db, tx.user_id)
  entry = Entry { user_id: tx.user_id, name, at: tx.now, deed, detail, differences, note }
  db.history.insert((audit_id, tx.new_id()), Private(audit_id, entry))
}

pub data ShownEntry {
  key id: Text,
  name: Text,

  // Its maker's name today, if that has changed. So a name that was borrowed for a while can't
  // pass for its owner's.
  new_name: Text?,
  at: Moment,
  deed: Text,
  detail: Text,
  differences: List<Text>,
  note: Text,
}

// `next` is what to pass as `before` for the following page, if there is one.
pub data HistoryPage { entries: List<ShownEntry>, next: Text? }

const page_size = 50

// Gives the newest entries first.
export query list(user: User, db: State, audit_id: Text, before: Text?) -> HistoryPage {
  viewer = access.viewer(db, user, audit_id)
  newest_first = db.history.all().under(audit_id).reversed()
  page = newest_first.page(before else "", page_size, (key, stored) => {
    Entry { user_id, name, at, deed, detail, differences, note } = viewer.open(stored)
    today = account.name_of(db, user_id)
    new_name: Text? = if today == name { none } else { today }
    ShownEntry { id: key.1, name, new_name, at, deed, detail, differences, note }
  })

  HistoryPage { entries: page.items, next: page.next }
}
