// The pile is grouped as if the lead had no templates, and hers then take their shares of it. This
// decides what becomes of the templates that were found.
import ../naming/lineage { Origin }
import ../reasons { Reason }
import ../rules/template { Template }
import ./shares { Share }

pub data Candidate { template: Template, origin: Origin }

// `standing` has the lead's templates, and then what's left of the found ones that stay. `reasons`
// has the replies of those that were `dropped`.
pub data Takings {
  standing: List<Candidate>,
  dropped: List<Template> = [],
  reasons: Map<Size, Reason> = Map(),
}

pub fn Takings.of(shares: [Share], take found: List<Template>, least_replies: Int) -> Takings {
  taken = Set.of(shares.flat_map(share => share.template.replies))
  var takings = Takings {
    standing: shares.map(share => {
      Candidate { template: share.template, origin: :own(share.label, share.unchecked) }
    }),
  }

  for template in take found {
    lost = template.replies.count(reply => taken.has(reply))
    if lost == 0 {
      takings.standing.push(Candidate { template, origin: :found })
    } else if reason_to_drop(template.replies.size, lost, least_replies) is some(reason) {
      for reply in template.replies { takings.reasons[reply] = reason }
      takings.dropped.push(template)
    } else {
      rest = template.without(taken)
      takings.standing.push(Candidate { template: rest, origin: :trimmed(template) })
    }
  }

  takings
}

fn reason_to_drop(had: Int, lost: Int, least_replies: Int) -> Reason? {
  if 2 * lost > had { return :most_taken }
  if had - lost < least_replies { :too_few_left } else { none }
}
