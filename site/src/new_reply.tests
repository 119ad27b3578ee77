import ./search/settings { Settings }
import ./testing/sorted_piles { sorted }

// Words and signs, with a space before them and without.
table Ending | text: Str {
  nothing    | ""
  shout      | "!"
  code       | "A7"
  words      | " so far"
  aside      | " (at last)"
  smiley     | " :)"
  price      | " $5"
  quotation  | " “Moon Ring”"
}

type Endings = List<(Ending, Ending)> where it.size <= 8

test "typing a matched reply's values, as they're offered, writes that reply" (endings: Endings) {
  replies = endings.map(((first, last)) => {
    "We have put it back in your bag (slot 3){first.text} and closed the ticket (at no cost){last.text}"
  })

  settings = Settings { least_replies: 2, edit_allowance: 0 }
  for named in sorted(replies, settings: settings).templates {
    for row, reply in named.template.replies {
      var answers = Answers {}
      for field, value in named.template.entry(row).values {
        answers.typed[named.tag(:field(field))] = value.trim()
      }

      entry = answers.entry(named)
      expect missing_fields(named, entry).is_empty()
      expect text(named, entry) == replies[reply]
    }
  }
}
