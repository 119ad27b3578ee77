// Proposes templates for a pile. Replies are grouped by likeness, and each group is then split for
// as long as some of its replies don't fit the rest.
import ../reasons { Reason }
import ../rules/template { Template }
import ./breaks
import ./drafting
import ./family_tree { FamilyTree }
import ./likeness { Percent, Wording }
import ./one_offs
import ./outline { Letter, Slot }
import ./settings { Settings }

// All that can be worked out about a pile before the settings are known.
pub type Study {
  pub readonly replies: List<Text>,
  pub readonly letters: List<Letter>,
  pub readonly wordings: List<Wording>,
  tree: FamilyTree,
}

pub fn Study.of(replies: [Text]) -> Study {
  claim result.replies == replies

  letters = replies.map(reply => outline.read_letter(reply))
  wordings = letters.map(letter => Wording.of(letter.map(passage => passage.tokens)))
  tree = FamilyTree.of(wordings)
  Study { replies, letters, wordings, tree }
}

// Replies that may be one template. They were grouped at `likeness`, and if there turn out to be
// too few of them, they're left over for `reason`. One that `is_weeded` has used its allowance for
// one-off edits.
data Batch { replies: List<Size>, likeness: Percent, reason: Reason, is_weeded: Bool = false }

type Judgment =
  | fits(Template)
  | split(List<Batch>)
  | weeded(kept: Batch, edited: List<Size>)
  | left_over(Reason)

// A template with less fixed text than this would save nobody any typing.
const least_fixed_share = 35

// How much more likeness is asked of a group that gave such a template.
const likeness_step = 10

// `reasons` has each reply that's in none of the templates.
pub data Proposal { templates: List<Template> = [], reasons: Map<Size, Reason> = Map() }

pub fn Study.proposal(self, settings: Settings) -> Proposal {
  everyone = List.filled_by(@replies.size, at => Size(at))
  var pending = @regrouped(everyone, settings.reply_likeness), proposal = Proposal {}
  while pending.pop() is some(batch) {
    match take @judge(batch, settings) {
      :fits(template) => proposal.templates.push(template)
      :split(batches) => pending.append(batches)
      :weeded(kept, edited) => {
        pending.push(kept)
        for reply in edited { proposal.reasons[reply] = :one_off_edit }
      }
      :left_over(reason) => for reply in batch.replies { proposal.reasons[reply] = reason }
    }
  }

  proposal
}

fn Study.regrouped(self, replies: [Size], likeness: Percent) -> List<Batch> {
  @tree.cut(replies, likeness).map(group => {
    Batch { replies: group, likeness, reason: if group.size == 1 { :unlike } else { :too_few } }
  })
}

// Each split gives smaller batches or asks for more likeness, so the search always ends.
fn Study.judge(self, batch: Batch, settings: Settings) -> Judgment {
  if batch.replies.size < settings.least_replies { return :left_over(batch.reason) }

  group = breaks.evened_out(batch.replies.map(reply => @letters[reply]))
  slots = outline.slots_of(group, settings.paragraph_likeness)
  rare = rare_slots(slots, group.size, settings.optional_share)
  if not rare.is_empty() {
    return split(
      batch,
      :rare_paragraph,
      row => rare.find_where(slot => slot.places[row] is not none),
    )
  }

  ordered = outline.in_order(slots)
  if any_row(group.size, row => outline.misplaced_slot(ordered, row) is not none) {
    return split(batch, :reordered, row => outline.misplaced_slot(ordered, row))
  }

  allowance = min(group.size * settings.edit_allowance / 100, group.size - settings.least_replies)
  if not batch.is_weeded
      and weeded(batch, one_offs.rows_to_set_aside(group, ordered, allowance)) is some(judgment) {
    return judgment
  }

  template = drafting.draft(batch.replies, group, ordered)
  if drafting.fixed_share(template) >= least_fixed_share { return :fits(template) }

  stricter = Percent.of(batch.likeness + likeness_step) else return :left_over(:too_loose)
  :split(@regrouped(batch.replies, stricter).map(it => Batch { ..it, reason: :too_loose }))
}

fn weeded(batch: Batch, rows: Set<Size>) -> Judgment? {
  if rows.is_empty() { return none }

  var kept = Batch { ..batch, replies: [], is_weeded: true }, edited = List<Size>()
  for row, reply in batch.replies {
    if rows.has(row) { edited.push(reply) } else { kept.replies.push(reply) }
  }

  :weeded(kept, edited)
}

fn any_row(count: Size, is_so: fn(Size) -> Bool) -> Bool {
  for row in 0..count {
    if is_so(row) { return true }
  }

  false
}

// Returns the paragraphs that too few replies have to be optional, with the commonest first.
fn rare_slots(slots: [Slot], replies: Int, least: Percent) -> List<Slot> {
  slots.filter(slot => 100 * slot.uses() < least * replies).sorted_by(slot => -slot.uses())
}

// Replies with the same fault stay together, since they may make a template of their own.
fn split(batch: Batch, reason: Reason, fault_of: fn(Size) -> Size?) -> Judgment {
  var by_fault = Map<Size?, List<Size>>()
  for row, reply in batch.replies { by_fault.get_or_insert(fault_of(row), []).push(reply) }
  if by_fault.size == 1 { return :left_over(reason) }

  :split(by_fault.map((fault, replies) => {
    Batch { ..batch, replies, reason: if fault is none { :too_few } else { reason } }
  }))
}
