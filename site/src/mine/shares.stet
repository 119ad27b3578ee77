// Shares a pile out among the templates that the lead has written.
import ../naming/lineage { Label }
import ../rules/spacing { is_spacing }
import ../rules/template { Template }
import ./flat { Flat }
import ./matching { Matcher }
import ./own { Basis, Mine, Own }
import ./pattern { Block, Pattern }
import ./ration { Ration }
import ./row { Row }

// `unchecked` is how many replies it gave up on matching.
pub data Share { template: Template, label: Label, unchecked: Int }

// Returns a share for each template.
pub fn of(mine: [Own], replies: [Text]) -> List<Share> {
  if mine.is_empty() { return [] }

  pile = replies.map(reply => Flat.of(reply))
  fits = mine.map(own => fits_of(own, pile))
  scores = fits.map(it => it.scores)
  List.filled_by(mine.size, at => {
    won = replies_won(scores, at)
    template = mine[at].pattern.template(won, won.map(reply => fits[at].rows[reply]))
    Share { template, label: mine[at].label(), unchecked: fits[at].unchecked }
  })
}

// `place` is the template's among the lead's own, and `row` is the reply's in that template.
pub data Winner { place: Size, row: Row }

// It's none if the reply fits none of them.
pub fn winner_of(mine: [Own], reply: Flat) -> Winner? {
  fits = mine.map(own => fits_of(own, [reply]))
  scores = fits.map(it => it.scores)
  for place, it in fits {
    if not replies_won(scores, place).is_empty() { return Winner { place, row: it.rows[0] } }
  }

  none
}

// A reply's score is how many fixed characters the template gives it, or none if it doesn't fit.
data Fits { scores: List<Int?> = [], rows: Map<Size, Row> = Map(), unchecked: Int = 0 }

fn fits_of(own: Own, pile: [Flat]) -> Fits {
  past = own.past.by_reply(own.pattern)
  (sections, sizes) = (own.pattern.section_numbers(), own.pattern.blocks.map(fixed_size))
  matcher = Matcher(own.pattern)
  var shared = Ration.for_pile(), fits = Fits { scores: List.filled(pile.size, none) }
  for at, reply in pile {
    earlier = past.get(reply.key) else Row {}
    typed = own.typed.of(reply.key)

    // A corrected reply takes several searches, so it leaves the shared ration to the others.
    shared.top_up(reply)
    var its_own = Ration.for_one(reply)
    edit ration = if typed.is_empty() { shared } else { its_own }
    match take matcher.fit(reply, earlier, typed, edit ration) {
      :fits(row) => {
        var score = 0
        for block, size in sizes {
          if row.has_paragraph(sections[block]) { score += size }
        }

        fits.scores[at] = score
        fits.rows[at] = row
      }
      :no_fit => {}
      :too_slow => fits.unchecked += 1
    }
  }

  fits
}

fn fixed_size(block: Block) -> Int {
  block.bits.sum(bit => {
    if bit is :fixed(text) { text.char_list().count(char => not is_spacing(char)) } else { 0 }
  })
}

// `scores` has a list for each template, in the order that they were made. A template wins a reply
// that fits it, unless another gives that more fixed characters, or as many and was made first.
spec fn wins(scores: [List<Int?>], template: Size, reply: Size) -> Bool {
  some(some(mine)) = scores.get(template)?.get(reply) else return false
  every other, list in scores {
    if list.get(reply) is some(some(theirs)) {
      theirs < mine or (theirs == mine and other >= template)
    }
  }
}

// No reply is won twice, and none that fits a template is left out because of the others.
pub proof fn has_one_winner(scores: [List<Int?>], reply: Size, a: Size, b: Size) {
  claim if wins(scores, a, reply) and wins(scores, b, reply) { a == b }
  claim if scores.get(a)?.get(reply) is some(some(_)) {
    any template in 0..scores.size { wins(scores, template, reply) }
  }

  // The last template either beats the winner among the others, or leaves it the winner.
  if a >= scores.size { return }
  last = scores.size - 1
  if wins(scores, last, reply) { return }
  prove every other in 0..last {
    if scores[other].get(reply) is some(some(_)) {
      any it in 0..last { wins(scores[..last], it, reply) }
    }
  } by {
    has_one_winner(scores[..last], reply, other, other)
  }
}

fn replies_won(scores: [List<Int?>], template: Size) -> List<Size> {
  require template < scores.size and scores.all(list => list.size == scores[template].size)
  claim every reply: Size { result.has(reply) == wins(scores, template, reply) }

  var won = List<Size>()
  for reply, score in scores[template] {
    mine = score else continue
    is_beaten = scores[..template].any(it => it[reply] is some(theirs) and theirs >= mine)
      or scores[template + 1..].any(it => it[reply] is some(theirs) and theirs > mine)
    if not is_beaten { won.push(reply) }
  }

  won
}

// What saving a pattern would do to its template's replies.
pub data Forecast { kept: Int, gained: Int, lost: List<Size> }

// Returns none if the pattern is too slow to match.
pub fn forecast(take mine: Mine, basis: Basis, pattern: Pattern, replies: [Text]) -> Forecast? {
  at = mine.save(basis, pattern)
  share = of(mine.templates, replies)[at]
  if share.unchecked > 0 { return none }

  (keys, won) = (Set.of(basis.past.keys), Set.of(share.template.replies))
  had = List
    .filled_by(replies.size, reply => Size(reply))
    .filter(reply => keys.has(Flat.of(replies[reply]).key))
  kept = had.count(reply => won.has(reply))
  Forecast { kept, gained: won.size - kept, lost: had.filter(reply => not won.has(reply)) }
}
