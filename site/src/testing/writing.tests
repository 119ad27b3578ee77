// Short ways for a test to write a reply or a template.
import ../mine/own { Basis, Mine }
import ../mine/parsing

// A tilde stands for a blank line.
pub fn lined(text: Str) -> Text { text.replace("~", "\n\n") }

// Saves each text, `lined`, as a new template of the lead's.
pub fn written(texts: [Text], title: Str = "Mine") -> Mine {
  var mine = Mine {}
  for text in texts { _ = mine.save(Basis { title }, parsing.parse(lined(text))) }
  mine
}

// Returns so many fields, each with a tag of its own.
pub fn many_fields(count: Int, between: Str = "") -> Text {
  List.filled_by(count, at => "\{\{f{at}}}").join(between)
}

// It fits any reply that's one thing said twice, and has too many ways to try on a long one.
pub fn twelve_twice() -> Text { many_fields(12).repeat(2) }
