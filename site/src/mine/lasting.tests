// Follows corrections through everything that the lead can do to their template. The replies are
// runs of letters, as in "Sent A to B to C to D.", so a row is just where its three values are cut,
// and the model needs no matcher.
import json
import random
import ../testing/sorted_piles { sorted }
import ../testing/writing { written }
import ./corrections { Correction, Refusal }
import ./drawn_patterns { drawn_pattern, drawn_reply }
import ./own { Basis, Mine }
import ./parsing
import ./past { Past }
import ./pattern { Pattern }

const runs: List<List<Text>> = [["A", "B", "C", "D", "E", "Z"], ["F", "G", "H", "I", "Z"]]

fn reply_of(letters: [Text]) -> Text { "Sent {letters.join(" to ")}." }

// A text that `has_typo` fits nothing. In one that `ends_at_z`, the last value can't have the Z.
data Wording { tags: List<Text>, has_typo: Bool = false, ends_at_z: Bool = false }

fn Wording.text(self) -> Text {
  parts = @tags.map(tag => "\{\{{tag}}}") + if @ends_at_z { [Text("Z")] } else { [] }
  "{reply_of(parts)}{if @has_typo { "!" } else { "" }}"
}

// Each way to fill it, from the shortest values up.
fn Wording.rows(self, run: [Text]) -> List<List<Text>> {
  letters = if @ends_at_z { run[..run.size - 1] } else { run }
  var rows = List<List<Text>>()
  for first in 1..letters.size {
    for second in first + 1..letters.size {
      rows.push(
        [letters[..first], letters[first..second], letters[second..]].map(it => it.join(" to "))
      )
    }
  }

  rows
}

// `typed` has fields and their values, with the newest first. `had` is what each field was.
data Reply {
  run: List<Text>,
  is_in_pile: Bool = true,
  typed: List<(Int, Text)> = [],
  had: List<Text?> = [none, none, none],
}

// Returns the row, and the typed values that are in it.
fn Reply.row(self, wording: Wording) -> (List<Text>, List<(Int, Text)>) {
  var rows = wording.rows(@run), kept = List<(Int, Text)>()
  for (field, value) in @typed {
    if not rows.any(row => row[field] == value) { continue }
    rows.retain(row => row[field] == value)
    kept.push((field, value))
  }

  for field, had in @had {
    value = Text((rows.first_where(row => row[field] == had) else rows[0])[field])
    rows.retain(row => row[field] == value)
  }

  (rows[0], kept)
}

data World { mine: Mine, wording: Wording, replies: List<Reply> }

fn World.pile(self) -> List<Text> {
  @replies.filter(reply => reply.is_in_pile).map(reply => reply_of(reply.run)) + ["Bye."]
}

fn save_as(edit mine: Mine, pile: [Text], pattern: Pattern) {
  basis = Basis {
    id: 0,
    title: "",
    past: Past.of(sorted(pile, mine: mine).first_of_mine(), pile),
    saved: mine.templates[0],
  }

  _ = mine.save(basis, pattern)
}

fn World.save(edit self, wording: Wording) {
  pile = @pile()
  save_as(edit @mine, pile, parsing.parse(wording.text()))

  before = copy @wording
  for edit reply in @replies {
    is_shown = reply.is_in_pile and not before.has_typo
    if is_shown { reply.had = reply.row(before).0.map(value => some(value)) }
    reply.typed.retain(((field, _)) => wording.tags[field] == before.tags[field])
    for field, edit had in reply.had {
      is_retyped = wording.tags[field] != before.tags[field]
      if is_retyped or (not is_shown and reply.typed.is_empty()) { had = none }
    }
  }

  @wording = wording
}

fn World.correct(edit self, at: Int, field: Int, value: Text) {
  edit reply = @replies[at]
  if @wording.has_typo or not reply.is_in_pile { return }

  correction = Correction {
    id: 0,
    reply: reply_of(reply.run),
    tag: @wording.tags[field],
    typed: value,
  }

  if not @wording.rows(reply.run).any(row => row[field] == value) {
    expect corrections.corrected(@mine, correction) fails Refusal.no_fit
    return
  }

  @mine = corrections.corrected(@mine, correction)
  (before, was_kept) = reply.row(@wording)
  reply.had = before.map(it => some(it))
  reply.typed = [(field, value)] + reply.typed.filter(((other, _)) => other != field)
  (after, kept) = reply.row(@wording)
  reply.had = after.map(it => some(it))
  reply.typed.retain(it => kept.has(it) or not was_kept.has(it))
}

type Move = correct | toggle_typo | toggle_ending | retype | save_unchanged | rename | toggle_reply

test "a value that was typed is shown whenever it fits, newest first, until it's forgotten" {
  set_time_limit(120s)
  var rng = random.new(each(1, 2, 3))
  for _ in 0..40 {
    wording = Wording { tags: ["a", "b", "c"] }
    var world = World {
      mine: written([wording.text()]),
      wording,
      replies: runs.map(run => Reply { run }),
    }

    for step in 0..30 {
      (at, field) = (rng.below(runs.size), rng.below(3))
      var next = copy world.wording
      next.tags[field] = "tag_{step}"
      match if rng.below(2) == 0 { Move.correct } else { Move.all[rng.below(Move.all.size)] } {
        :correct => {
          rows = wording.rows(runs[at])
          world.correct(at, field, rows[rng.below(rows.size)][field])
        }
        :toggle_typo => world.save(Wording { ..world.wording, has_typo: not next.has_typo })
        :toggle_ending => world.save(Wording { ..world.wording, ends_at_z: not next.ends_at_z })
        :retype => world.save(next)
        :save_unchanged => world.save(copy world.wording)
        :rename => {
          world.mine.retag(0, world.wording.tags[field], next.tags[field])
          world.wording = next
        }
        :toggle_reply => world.replies[at].is_in_pile = not world.replies[at].is_in_pile
      }

      world.mine = json.decode<Mine>(json.encode(world.mine))
      named = sorted(world.pile(), mine: world.mine).first_of_mine()
      expected = world.replies.filter(reply => reply.is_in_pile and not world.wording.has_typo)
      expect List.filled_by(named.template.replies.size, row => named.cells(row, ""))
        == expected.map(reply => reply.row(world.wording).0)
    }
  }
}

// The fields are numbered afresh by Separate, so this has each blank's value.
fn blanks_in(mine: Mine, pile: [Text], replies: [Size]) -> List<List<Text?>> {
  template = sorted(pile, mine: mine).first_of_mine().template
  replies.map(reply => {
    row = template.replies.find(reply) else panic("reply {reply} is lost")
    template.fields.blanks.map(blank => copy blank.values[row])
  })
}

test "in any wording, corrected rows outlast an unchanged save, an absence and Separate" {
  set_time_limit(120s)
  var rng = random.new(each(1, 2, 3))
  for _ in 0..100 {
    pattern = drawn_pattern(edit rng)
    var mine = Mine {}, pile = List<Text>(), corrected = List<Size>()
    _ = mine.save(Basis { title: "Mine" }, pattern)
    for _ in 0..3 { pile.push(drawn_reply(edit rng, pattern)) }
    tags = pattern.field_tags()
    if tags.is_empty() { continue }

    for _ in 0..12 {
      at = Size(rng.below(pile.size))
      chars = pile[at].char_list()
      typed = chars[rng.below(chars.size + 1)..].first_items(rng.below(4)).map(char => "{char}")
      correction = Correction {
        id: 0,
        reply: pile[at],
        tag: tags[rng.below(tags.size)],
        typed: typed.join(""),
      }

      mine = corrections.corrected(mine, correction) catch _ { continue }
      corrected.push(at)
    }

    before = blanks_in(mine, pile, corrected)
    for present in [pile.size, 1] {
      save_as(edit mine, pile[..present], pattern)
      expect (pattern, blanks_in(mine, pile, corrected)) == (pattern, before)
    }

    named = sorted(pile[..2], mine: mine).first_of_mine()
    mine.separate(mine.templates[0].label(), tags[rng.below(tags.size)], Past.of(named, pile))
    expect (pattern, blanks_in(mine, pile, corrected)) == (pattern, before)
  }
}
