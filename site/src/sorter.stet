// Sorts a pile in three steps. The search proposes templates, the lead's own take their replies
// from those, and a Sorting admits each that keeps the rules.
import ./mine/own { Own }
import ./mine/shares { Share }
import ./mine/takings { Candidate, Takings }
import ./naming/anchors { Anchors }
import ./naming/lineage { Lineage, Origin }
import ./naming/separations { Separations }
import ./reasons { Reason }
import ./rules/sorting { Sorting }
import ./rules/template { Template }
import ./search/discovery { Study }
import ./search/near_misses { NearMiss }
import ./search/settings { Settings }

// The largest template comes first.
pub data Findings {
  sorting: Sorting,
  lineage: Lineage,
  reasons: Map<Size, Reason>,
  near_misses: Map<Size, NearMiss>,
}

// It keeps what's slow to work out, and doesn't depend on the sliders.
pub type Sorter { pub readonly study: Study, shares: List<Share> = [] }

pub fn Sorter.of(replies: [Text]) -> Sorter {
  claim result.study.replies == replies

  Sorter { study: Study.of(replies) }
}

pub fn Sorter.share_out(edit self, mine: [Own]) {
  claim @study.replies == old @study.replies

  @shares = shares.of(mine, @study.replies)
}

pub fn Sorter.findings(self, settings: Settings, separations: Separations) -> Findings {
  // A Sorting's rules are about its own replies, so those have to be the whole pile.
  claim result.sorting.replies == @study.replies

  var proposal = @study.proposal(settings)
  anchors = Anchors.of(@study.replies)
  var found = List<Template>()
  for template in take proposal.templates { found.push(separations.applied_to(template, anchors)) }

  var takings = Takings.of(@shares, found, settings.least_replies)
  var admission = admit(take takings.standing, @study.replies)

  var reasons = take proposal.reasons
  for reply, reason in takings.reasons { reasons[reply] = reason }
  for reply in admission.refused { reasons[reply] = :refused }

  near = near_misses.find(admission.sorting, takings.dropped, @study.letters, @study.wordings)
  Findings {
    sorting: take admission.sorting,
    lineage: Lineage { origins: take admission.origins, dropped: take takings.dropped },
    reasons,
    near_misses: near,
  }
}

// `origins` has an item for each of the sorting's templates, and `refused` has the others' replies.
data Admission { sorting: Sorting, origins: List<Origin> = [], refused: List<Size> = [] }

fn admit(take candidates: List<Candidate>, replies: [Text]) -> Admission {
  claim result.sorting.replies == replies
  claim result.origins.size == result.sorting.templates.size

  var admission = Admission { sorting: Sorting(replies) }
  candidates.sort_by(it => (-it.template.replies.size, it.template.replies.first() else 0))
  for candidate in take candidates {
    if admission.sorting.adopt(candidate.template) {
      admission.origins.push(take candidate.origin)
    } else {
      admission.refused.extend(candidate.template.replies)
    }
  }

  admission
}
