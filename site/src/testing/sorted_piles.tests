// Sorts and names a pile as the page does, for tests that open no page.
import ../mine/own { Mine }
import ../naming/names { Named, Names }
import ../naming/separations { Separations }
import ../rules/sorting { Sorting }
import ../search/discovery { Reason, Study }
import ../search/near_misses { NearMiss }
import ../search/settings { Settings }

// `templates` are the sorting's, with their names.
pub data Sorted {
  sorting: Sorting,
  templates: List<Named>,
  reasons: Map<Size, Reason>,
  near_misses: Map<Size, NearMiss>,
}

pub fn sorted(
  replies: [Text],
  settings: Settings = Settings {},
  mine: Mine = Mine {},
  given: Names = Names {},
  apart: Separations = Separations {},
) -> Sorted {
  var study = Study.of(replies)
  sorted_again(edit study, settings: settings, mine: mine, given: given, apart: apart)
}

// This saves comparing a large pile's replies again. No template may ever fail the check.
pub fn sorted_again(
  edit study: Study,
  settings: Settings = Settings {},
  mine: Mine = Mine {},
  given: Names = Names {},
  apart: Separations = Separations {},
) -> Sorted {
  study.share_out(mine.templates)
  found = study.findings(settings, separations: apart)
  expect not found.reasons.values().has(:refused)
  Sorted {
    templates: given.applied_to(found.sorting, lineage: found.lineage),
    sorting: found.sorting,
    reasons: found.reasons,
    near_misses: found.near_misses,
  }
}

// Returns the template that the lead made first.
pub fn Sorted.first_of_mine(self) -> Named {
  @templates.first_where(named => named.own_id() == 0) else panic("it's listed")
}
