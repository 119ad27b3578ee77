import ../search/likeness { Percent }
import ../search/settings { Settings }
import ../testing/sorted_piles { sorted }
import ./anchors { Anchors }
import ./names { Names, Part }
import ./separations { Separations }

// Items share words, so the replies that are grouped together decide how wide the blank is.
table Item  | text: Str {
  moon_ring | "Moon Ring"
  sun_ring  | "Sun Ring"
  sun_axe   | "Sun Axe"
  bow       | "Bow"
}

type Player = ann | bo | cy
data DrawnReply { player: Player, item: Item, is_late: Bool, is_rated: Bool }
type DrawnReplies = List<DrawnReply> where it.size <= 5

fn DrawnReply.text(self, line_break: Str) -> Text {
  player = @player.name.upper_ascii()
  var paragraphs = List<Text>()
  if @is_late {
    paragraphs.push("We are sorry, {player}, that this took us so very long.")
  }

  paragraphs.push("We found your {@item.text} and put it back in the bag. Have fun, {player}!")
  if @is_rated { paragraphs.push("Please rate this reply.") }
  paragraphs.join(line_break.repeat(2))
}

// These let two replies make a template.
fn lenient(optional_share: Percent) -> Settings {
  Settings { reply_likeness: 30, optional_share, edit_allowance: 0, least_replies: 2 }
}

// The words that a part has, each with its reply. This knows nothing of marks.
fn words_of(template: Template, part: Part) -> List<(Size, Text)> {
  var words = List<(Size, Text)>()
  for row, reply in template.replies {
    text = match part {
      :field(field) => Text(template.fields.values[field][row] else continue)
      :paragraph(at) => {
        if not template.paragraphs[at].used_by[row] { continue }
        if template.paragraphs[at].fixed_text("").contains("sorry") { "apology" } else { "survey" }
      }
    }

    for word in text.words() { words.push((reply, word)) }
  }

  words
}

// What the lead would call the part that has this word.
fn name_for(word: Str) -> Text {
  match word {
    "ANN" | "BO" | "CY" => "who"
    "apology" | "survey" => "has{word}"
    else => "loot"
  }
}

const first_replies: List<DrawnReply> = [
  DrawnReply { player: :ann, item: :moon_ring, is_late: true, is_rated: false },
  DrawnReply { player: :bo, item: :sun_ring, is_late: true, is_rated: false },
]

test "a name goes to just the parts that have words which it was given to" (
  drawn: DrawnReplies,
  added: DrawnReplies,
  first_share: Percent,
  later_share: Percent,
  is_respaced: Bool,
) {
  set_time_limit(120s)
  replies = (first_replies + drawn).map(it => it.text(if is_respaced { "\r\n" } else { "\n" }))
  var given = Names {}, named_words = List<(Size, Text)>()
  for named in sorted(replies, settings: lenient(first_share)).templates {
    for part in named.parts {
      words = words_of(named.template, part)
      given.pin(names.anchor_of(named.template, part, Anchors.of(replies)), name_for(words[0].1))
      named_words.append(words)
    }
  }

  grown = (first_replies + drawn + added).map(it => it.text("\n"))
  for named in sorted(grown, settings: lenient(later_share), given: given).templates {
    for part in named.parts {
      words = words_of(named.template, part)
      shown = named.tag(part).cut('_').0
      if words.any(word => named_words.has(word)) {
        expect shown == name_for(words[0].1)
      } else {
        expect shown is not "who" | "loot" | "hasapology" | "hassurvey"
      }
    }
  }
}

test "blanks that were separated stay so, whatever is added" (
  added: List<Item>,
  is_respaced: Bool,
) {
  items = [Item.moon_ring, :sun_ring] + added.first_items(5)
  grown =
    items.map(it => "You lost the {it.text} in a raid.\nWe have sent you a new {it.text} today.")
  replies = grown[..2].map(it => it.replace("\n", if is_respaced { "\r\n" } else { "\n" }))
  template = sorted(replies, settings: lenient(0)).sorting.templates[0]
  expect template.fields.field_of == [0, 0]

  var separations = Separations {}
  separations.set(Anchors.of(replies).for_blanks(template, [1]), true)
  later = sorted(grown, settings: lenient(0), apart: separations).sorting.templates[0]
  expect later.fields.field_of == [0, 1]
}
