// What the page calls things.
import ./ledger { Percent }
import ./rules/pen { Company }

pub table name_of(company: Company) -> Str {
  :lone         => "Lone fish"
  :small_groups => "Groups of 4"
  :shoals       => "Shoals of 25"
  :school       => "School of 500"
}

pub fn percent(share: Percent?) -> Text {
  if share is some(n) { "{n}%" } else { "–" }
}
