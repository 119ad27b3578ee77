// Works out which paragraphs of a group's replies are versions of one another, and their order.
import ./letters { Token }
import ./likeness { Percent, Wording }

pub data Passage { tokens: List<Token>, wording: Wording }
pub type Letter = List<Passage>

pub fn Passage.of(take tokens: List<Token>) -> Passage {
  Passage { wording: Wording.of([tokens]), tokens }
}

pub fn read_letter(reply: Str) -> Letter {
  letters.paragraphs_of(reply).map(tokens => Passage.of(tokens))
}

// Greetings and sign-offs are too short to be told by their words, so they go by their shape.
// `own_words` are written for one reply alone, and go by how many usual paragraphs come first.
pub type Kind = greeting | sign_off | stock(Size) | own_words(after: Size)

// One paragraph of a template. `places[row]` is where that letter has it, if it does.
pub data Slot { kind: Kind, places: List<Size?> }

pub fn Slot.uses(self) -> Int { @places.count(place => place is not none) }

// Returns the letters that have this paragraph.
pub fn Slot.rows(self) -> List<Size> {
  List.filled_by(@places.size, row => Size(row)).filter(row => @places[row] is not none)
}

pub fn Slot.versions(self, group: [Letter]) -> List<List<Token>> {
  @rows().filter_map(row => copy group[row][try @places[row]].tokens)
}

const longest_greeting = 7
const longest_sign_off = 12

// Gives each paragraph one slot. Two that are at least this alike are versions of one paragraph.
pub fn slots_of(group: [Letter], least: Percent) -> List<Slot> {
  var slots = Map<(Kind, Int), Slot>()
  for row, kinds in with_own_words(kinds_in(group, least)) {
    for at, kind in kinds {
      repeats = kinds[..at].count(earlier => earlier == kind)
      unused = Slot { kind, places: List.filled(group.size, none) }
      slots.get_or_insert((kind, repeats), unused).places[row] = at
    }
  }

  slots.values()
}

fn kinds_in(group: [Letter], least: Percent) -> List<List<Kind>> {
  stock = stock_numbers(group, least)
  group.map(letter => {
    var kinds = letter.map(passage => Kind.stock(stock[passage.wording]))
    if letter.size > 1 {
      if is_greeting(letter[0].tokens) { kinds[0] = :greeting }
      if letter[1..].find_last_where(it => is_sign_off(it.tokens)) is some(at) {
        kinds[at + 1] = :sign_off
      }
    }

    kinds
  })
}

fn is_greeting(tokens: [Token]) -> Bool {
  tokens.size <= longest_greeting and tokens.last()?.text != "."
}

fn is_sign_off(tokens: [Token]) -> Bool {
  tokens.size <= longest_sign_off and tokens.last().map(token => token.is_word()) == true
}

// The commonest wordings found the stock paragraphs, and the rest join the one they're most like.
fn stock_numbers(group: [Letter], least: Percent) -> Map<Wording, Size> {
  var uses = Map<Wording, Int>()
  for letter in group {
    for passage in letter { uses.get_or_insert(passage.wording, 0) += 1 }
  }

  var founders = List<Wording>(), numbers = Map<Wording, Size>()
  for wording in uses.keys().sorted_by(it => -uses[it]) {
    nearest = founders.find_max_by(founder => founder.likeness(wording))
    if nearest is some(number) and founders[number].likeness(wording) >= least {
      numbers[wording] = number
    } else {
      numbers[wording] = founders.size
      founders.push(wording)
    }
  }

  numbers
}

fn with_own_words(take group: List<List<Kind>>) -> List<List<Kind>> {
  var uses = Map<Kind, Int>()
  for kind in group.flatten() { uses.get_or_insert(kind, 0) += 1 }

  most = group.size / 2 + 1
  for edit kinds in group {
    var usual: Size = 0
    for edit kind in kinds {
      if uses[kind] >= most {
        usual += 1
      } else if uses[kind] == 1 and kind is :stock(_) {
        kind = :own_words(usual)
      }
    }
  }

  group
}

// Puts the slots in the order that most letters have them. At each step it takes the slot that the
// fewest of the others usually come before.
pub fn in_order(slots: [Slot]) -> List<Slot> {
  var rivals = slots.map(slot => slots.count(other => usually_precedes(other, slot)))
  positions = slots.map(slot => F64(slot.places.sum(place => place else 0)) / F64(slot.uses()))
  var waiting = List.filled_by(slots.size, at => at).sorted_by(at => positions[at])
  var ordered = List<Slot>()
  while waiting.find_min_by(at => rivals[at]) is some(found) {
    next = slots[waiting.remove(found)]
    for at in waiting {
      if usually_precedes(next, slots[at]) { rivals[at] -= 1 }
    }

    ordered.push(next)
  }

  ordered
}

fn usually_precedes(first: Slot, second: Slot) -> Bool {
  var lead = 0
  for row, place in first.places {
    if place is some(here) and second.places[row] is some(there) {
      lead += (there - here).clamp(-1, 1)
    }
  }

  lead > 0
}

// Returns the first slot that a letter has somewhere other than where `ordered` puts it.
pub fn misplaced_slot(ordered: [Slot], row: Size) -> Size? {
  var expected = 0
  for at, slot in ordered {
    place = slot.places[row] else continue
    if place != expected { return at }
    expected += 1
  }

  none
}
