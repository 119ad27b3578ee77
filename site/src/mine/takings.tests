import ../exports
import ../sample
import ../search/settings { Settings }
import ../sorter { Sorter }
import ../testing/sorted_piles { sorted, sorted_again }
import ../testing/writing { written }
import ./own { Basis, Mine }
import ./parsing
import ./past { Past }

// The first few are about an axe.
fn pile(axes: Int, others: Int) -> List<Text> {
  List.filled_by(axes + others, at => {
    "Hi P{at}, we put your {if at < axes { "Axe" } else { "Cap{at}" }} back in the bag."
  })
}

const axe = `Hi {{who}}, we put your Axe back in the bag.`

test "a found template goes if it loses more than half, or is left with too few" {
  cases: List<(Int, Int, Reason?)> = [
    (5, 5, none), (6, 5, :most_taken), (1, 4, none), (3, 3, :too_few_left), (4, 1, :most_taken),
  ]
  for (axes, others, reason) in cases {
    findings = sorted(pile(axes, others), mine: written([axe]))
    sizes = findings.templates.map(
      named => (named.own_id() is not none, Int(named.template.replies.size))
    )
    expect sizes.sorted()
      == if reason is none { [(false, others), (true, axes)] } else { [(true, axes)] }
    expect findings.sorting.leftovers.size == if reason is none { 0 } else { others }
    for reply in findings.sorting.leftovers {
      expect findings.reasons[reply] == reason and findings.near_misses[reply].reply < axes
    }
  }
}

test "a found template that stays keeps its text, though its fields agree and none has its paragraph" {
  replies = List.filled_by(8, at => {
    ending = if at < 3 { "Z{at}.\n\nPlease rate reply R{at} for us." } else { "A{at}." }
    "We are sorry that you lost your A{at}, and we have sent you a new {ending}"
  })

  before = sorted(replies).templates[0]
  after = sorted(replies, mine: written([`{{start}} Please rate {{end}}`])).templates[0]
  expect after.template.replies == [3, 4, 5, 6, 7] and before.parts.size == 4
  expect (after.title, exports.mustache(after)) == (before.title, exports.mustache(before))
}

test "a template with no replies comes last, and keeps a name that a found one wants" {
  title = sorted(pile(0, 4)).templates[0].title
  templates = sorted(pile(0, 4), mine: written([axe], title: title)).templates
  expect templates.map(named => named.title) == ["{title} 2", title]
  expect exports.mustache(templates[1]) == "{axe}\n"
}

fn expect_unchanged_by_saving(replies: [Text], settings: Settings) {
  var sorter = Sorter.of(replies)
  for before in sorted_again(edit sorter, settings: settings).templates {
    text = exports.mustache(before)
    var mine = Mine {}
    _ = mine.save(
      Basis { title: before.title, past: Past.of(before, replies) },
      parsing.parse(text),
    )

    after = sorted_again(edit sorter, settings: settings, mine: mine).first_of_mine()
    expect (after.title, exports.mustache(after)) == (before.title, text)
    expect after.origin is :own(_, 0)
    for row, reply in before.template.replies {
      later_row = after.template.replies.find(reply) else panic("reply {reply} is lost")
      expect after.template.entry(Size(later_row)) == before.template.entry(row)
    }
  }
}

test "saving any of the sample's templates unchanged loses no reply, and changes no value" {
  set_time_limit(240s)
  loose = Settings { reply_likeness: 0, optional_share: 0, edit_allowance: 0, least_replies: 2 }
  expect_unchanged_by_saving(
    sample.replies(),
    each(Settings {}, Settings { edit_allowance: 0 }, loose, Settings {
      ..loose,
      paragraph_likeness: 10,
    }),
  )
}

table Scrap | text: Str {
  stock     | "We put it back in your bag. "
  name      | " Bo"
  word      | " again"
  comma     | ","
  open      | "\{\{"
  close     | "}"
  percent   | "<%"
  line      | "\n"
  paragraph | "\n\n"
}

type Scraps = List<Scrap> where it.size <= 6
type Middles = List<Scraps> where it.size <= 6

test "saving any template of a drawn pile unchanged loses no reply, and changes no value" (
  start: Scraps,
  middles: Middles,
  end: Scraps,
) {
  set_time_limit(120s)
  replies = middles.map(middle => {
    ([Scrap.stock] + start + middle + end + middle).map(scrap => Text(scrap.text)).join("")
  })

  expect_unchanged_by_saving(replies, Settings { least_replies: 2, reply_likeness: 20 })
}
