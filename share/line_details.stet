// A line of the company's report, as the lead enters it.
import ./figures { Tonnes }
import ./wording { tonnes }

// The page gets all of an audit's lines at once, and this keeps that quick.
pub const max_lines = 2_000

pub type Title = Text
  where not it.is_blank() and it.char_count() <= 120, "Enter between 1 and 120 characters."

// The Greenhouse Gas Protocol's scopes.
pub table Scope | title: Str | meaning: Str {
  scope_1       | "Scope 1"  | "direct"
  scope_2       | "Scope 2"  | "purchased energy"
  scope_3       | "Scope 3"  | "value chain"
}

pub data LineDetails { name: Title, scope: Scope = :scope_1, reported: Tonnes }

// ## Naming a line in a sentence

// “Gas”. That's enough for a refusal about the line that someone has just chosen.
pub fn LineDetails.quoted_name(self) -> Text { "“{@name}”" }

// “Gas” (Scope 1). Lines in different scopes can share a name, so the history needs at least this.
pub fn LineDetails.name_and_scope(self) -> Text { name_in_scope(@name, @scope) }

// “Gas” (Scope 1, 900 t), for a line that's added, edited or removed.
pub fn LineDetails.name_scope_and_tonnes(self) -> Text {
  name_in_scope(@name, @scope, more: ", {tonnes(@reported)}")
}

// Whatever has a name and a scope, such as a revised report's difference, is written in this way.
pub fn name_in_scope(name: Str, scope: Scope, more: Str = "") -> Text {
  "“{name}” ({scope.title}{more})"
}
