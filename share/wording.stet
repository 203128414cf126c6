// Wording that the page and the server both use.

pub fn tonnes(amount: Int) -> Text { "{amount.with_commas()} t" }

expect tonnes(12_500) == "12,500 t"
