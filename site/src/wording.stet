// What the page calls things.
import ./rules/pen { Company }

pub table name_of(company: Company) -> Str {
  :lone         => "Lone fish"
  :small_groups => "Groups of 4"
  :school       => "School of 500"
}
