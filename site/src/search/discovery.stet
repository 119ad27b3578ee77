// Finds the templates in a pile. Replies are grouped by likeness, and each group is then split for
// as long as some of its replies don't fit the rest.
import ../mine/own { Own }
import ../mine/shares { Share }
import ../naming/anchors { Anchors }
import ../naming/lineage { Lineage, Origin }
import ../naming/separations { Separations }
import ../rules/sorting { Sorting }
import ../rules/template { Template }
import ./breaks
import ./drafting
import ./family_tree { FamilyTree }
import ./likeness { Percent, Wording }
import ./near_misses { NearMiss }
import ./one_offs
import ./outline { Letter, Slot }
import ./settings { Settings }

// Why a reply is a leftover. `refused` means that the search proposed a template that broke a
// rule, which would be a bug in the search. The first two are for the rest of a found template that
// has lost replies to the lead's own.
pub type Reason =
  | most_taken
  | too_few_left
  | one_off_edit
  | rare_paragraph
  | reordered
  | too_few
  | too_loose
  | unlike
  | refused

// The largest template comes first.
pub data Findings {
  sorting: Sorting,
  lineage: Lineage,
  reasons: Map<Size, Reason>,
  near_misses: Map<Size, NearMiss>,
}

// All that can be worked out about a pile before the settings are known.
pub type Study {
  pub readonly replies: List<Text>,
  letters: List<Letter>,
  wordings: List<Wording>,
  tree: FamilyTree,
  shares: List<Share> = [],
}

pub fn Study.of(replies: [Text]) -> Study {
  claim result.replies == replies

  letters = replies.map(reply => outline.read_letter(reply))
  wordings = letters.map(letter => Wording.of(letter.map(passage => passage.tokens)))
  tree = FamilyTree.of(wordings)
  Study { replies, letters, wordings, tree }
}

pub fn Study.share_out(edit self, mine: [Own]) {
  claim @replies == old @replies

  @shares = shares.of(mine, @replies)
}

// Replies that may be one template. They were grouped at `likeness`, and if there turn out to be
// too few of them, they're left over for `reason`. One that `is_weeded` has used its allowance for
// one-off edits.
data Batch { replies: List<Size>, likeness: Percent, reason: Reason, is_weeded: Bool = false }

type Verdict =
  | fits(Template)
  | split(List<Batch>)
  | weeded(kept: Batch, edited: List<Size>)
  | left_over(Reason)

// A template with less fixed text than this would save nobody any typing.
const least_fixed_share = 35

// How much more likeness is asked of a group that gave such a template.
const likeness_step = 10

pub fn Study.findings(
  self,
  settings: Settings,
  separations: Separations = Separations {},
) -> Findings {
  // A Sorting's rules are about its own replies, so those have to be the whole pile.
  claim result.sorting.replies == @replies

  everyone = List.filled_by(@replies.size, at => Size(at))
  anchors = Anchors.of(@replies)
  var pending = @regrouped(everyone, settings.reply_likeness)
  var proposed = List<Template>(), reasons = Map<Size, Reason>()
  while pending.pop() is some(batch) {
    match take @judge(batch, settings) {
      :fits(template) => proposed.push(separations.applied_to(template, anchors))
      :split(batches) => pending.append(batches)
      :weeded(kept, edited) => {
        pending.push(kept)
        for reply in edited { reasons[reply] = :one_off_edit }
      }
      :left_over(reason) => for reply in batch.replies { reasons[reply] = reason }
    }
  }

  // The pile has been grouped as if the lead had no templates, and hers now take their replies.
  taken = Set.of(@shares.flat_map(share => share.template.replies))
  var lineage = Lineage {}
  var standing =
    @shares.map(share => (copy share.template, Origin.own(share.label, share.unchecked)))
  for template in take proposed {
    lost = template.replies.count(reply => taken.has(reply))
    if lost == 0 {
      standing.push((template, :found))
    } else if reason_to_drop(template.replies.size, lost, settings) is some(reason) {
      for reply in template.replies { reasons[reply] = reason }
      lineage.dropped.push(template)
    } else {
      standing.push((template.without(taken), :trimmed(template)))
    }
  }

  var sorting = Sorting(@replies)
  standing.sort_by(((it, _)) => (-it.replies.size, it.replies.first() else 0))
  for (template, origin) in take standing {
    if sorting.adopt(template) {
      lineage.origins.push(origin)
    } else {
      for reply in template.replies { reasons[reply] = :refused }
    }
  }

  near = near_misses.find(sorting, lineage.dropped, @letters, @wordings)
  Findings { sorting, lineage, reasons, near_misses: near }
}

fn reason_to_drop(had: Int, lost: Int, settings: Settings) -> Reason? {
  if 2 * lost > had { return :most_taken }
  if had - lost < settings.least_replies { :too_few_left } else { none }
}

fn Study.regrouped(self, replies: [Size], likeness: Percent) -> List<Batch> {
  @tree.cut(replies, likeness).map(group => {
    Batch { replies: group, likeness, reason: if group.size == 1 { :unlike } else { :too_few } }
  })
}

// Each split gives smaller batches or asks for more likeness, so the search always ends.
fn Study.judge(self, batch: Batch, settings: Settings) -> Verdict {
  if batch.replies.size < settings.least_replies { return :left_over(batch.reason) }

  group = breaks.evened_out(batch.replies.map(reply => @letters[reply]))
  slots = outline.slots_of(group, settings.paragraph_likeness)
  rare = rare_slots(slots, group.size, settings.optional_share)
  if not rare.is_empty() {
    return split(
      batch,
      :rare_paragraph,
      row => rare.find_where(slot => slot.places[row] is not none),
    )
  }

  ordered = outline.in_order(slots)
  if any_row(group.size, row => outline.misplaced_slot(ordered, row) is not none) {
    return split(batch, :reordered, row => outline.misplaced_slot(ordered, row))
  }

  allowance = min(group.size * settings.edit_allowance / 100, group.size - settings.least_replies)
  if not batch.is_weeded
      and weeded(batch, one_offs.rows_to_set_aside(group, ordered, allowance)) is some(verdict) {
    return verdict
  }

  template = drafting.draft(batch.replies, group, ordered)
  if drafting.fixed_share(template) >= least_fixed_share { return :fits(template) }

  stricter = Percent.of(batch.likeness + likeness_step) else return :left_over(:too_loose)
  :split(@regrouped(batch.replies, stricter).map(it => Batch { ..it, reason: :too_loose }))
}

fn weeded(batch: Batch, rows: Set<Size>) -> Verdict? {
  if rows.is_empty() { return none }

  var kept = Batch { ..batch, replies: [], is_weeded: true }, edited = List<Size>()
  for row, reply in batch.replies {
    if rows.has(row) { edited.push(reply) } else { kept.replies.push(reply) }
  }

  :weeded(kept, edited)
}

fn any_row(count: Size, is_so: fn(Size) -> Bool) -> Bool {
  for row in 0..count {
    if is_so(row) { return true }
  }

  false
}

// Returns the paragraphs that too few replies have to be optional, with the commonest first.
fn rare_slots(slots: [Slot], replies: Int, least: Percent) -> List<Slot> {
  slots.filter(slot => 100 * slot.uses() < least * replies).sorted_by(slot => -slot.uses())
}

// Replies with the same fault stay together, since they may make a template of their own.
fn split(batch: Batch, reason: Reason, fault_of: fn(Size) -> Size?) -> Verdict {
  var by_fault = Map<Size?, List<Size>>()
  for row, reply in batch.replies { by_fault.get_or_insert(fault_of(row), []).push(reply) }
  if by_fault.size == 1 { return :left_over(reason) }

  :split(by_fault.map((fault, replies) => {
    Batch { ..batch, replies, reason: if fault is none { :too_few } else { reason } }
  }))
}
