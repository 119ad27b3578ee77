// Sorts and names a pile as the page does, for tests that open no page.
import ../mine/own { Mine }
import ../naming/names { Named, Names }
import ../naming/separations { Separations }
import ../reasons { Reason }
import ../rules/sorting { Sorting }
import ../search/near_misses { NearMiss }
import ../search/settings { Settings }
import ../sorter { Sorter }

// `templates` are the sorting's, with their names.
pub data Sorted {
  sorting: Sorting,
  templates: List<Named>,
  reasons: Map<Size, Reason>,
  near_misses: Map<Size, NearMiss>,
}

pub fn sorted(
  replies: [Text],
  settings: Settings = Settings {},
  mine: Mine = Mine {},
  given: Names = Names {},
  apart: Separations = Separations {},
) -> Sorted {
  var sorter = Sorter.of(replies)
  sorted_again(edit sorter, settings: settings, mine: mine, given: given, apart: apart)
}

// This saves comparing a large pile's replies again. No template may ever fail the check.
pub fn sorted_again(
  edit sorter: Sorter,
  settings: Settings = Settings {},
  mine: Mine = Mine {},
  given: Names = Names {},
  apart: Separations = Separations {},
) -> Sorted {
  sorter.share_out(mine.templates)
  found = sorter.findings(settings, apart)
  expect not found.reasons.values().has(:refused)
  Sorted {
    templates: given.applied_to(found.sorting, found.lineage),
    sorting: found.sorting,
    reasons: found.reasons,
    near_misses: found.near_misses,
  }
}

// Returns the template that the lead made first.
pub fn Sorted.first_of_mine(self) -> Named {
  @templates.first_where(named => named.own_id() == 0) else panic("it's listed")
}
