// A line of the company's report, as the lead enters it.
import ./figures { Tonnes }

// The page gets all of an audit's lines at once, and this keeps that quick.
pub const max_lines = 2_000

pub type Title = Text
  where not it.is_blank() and it.char_count() <= 120, "Enter between 1 and 120 characters."

// The Greenhouse Gas Protocol's scopes.
pub table Scope | title: Str | meaning: Str {
  scope_1       | "Scope 1"  | "direct"
  scope_2       | "Scope 2"  | "purchased energy"
  scope_3       | "Scope 3"  | "value chain"
}

pub data LineDetails { name: Title, scope: Scope = :scope_1, reported: Tonnes }
