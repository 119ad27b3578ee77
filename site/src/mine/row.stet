// What each of a pattern's tags is in one reply. The matcher is given the row that a reply had, and
// returns the one that it has now.

// Fields and sections are numbered as the pattern lists their tags. A field has no value if it's
// only in paragraphs that are left out. In a row from before an edit, a tag that's new is none too,
// and a reply that's new has `Row {}`.
pub data Row { values: List<Text?> = [], included: List<Bool?> = [] }

pub fn Row.value(self, field: Size) -> Text? { copy try @values.get(field) }

pub fn Row.is_in(self, section: Size) -> Bool? { try @included.get(section) }

// A paragraph that isn't optional has no section, and is in every row.
pub fn Row.has_paragraph(self, section: Size?) -> Bool {
  @included[section else return true] == true
}
