// The amounts that an audit is about.

// The limit is several times what any company emits, and keeps every total far from overflowing.
pub type Tonnes = Int
  where 0 <= it <= 10_000_000_000, "Enter whole tonnes, from 0 to 10,000,000,000."
