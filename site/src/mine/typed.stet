// The values that the lead has typed in a template's table. They're saved apart from its other
// values, which an edit replaces.
import ./flat { Key }

// The words have their spacing normalized, and no space at either end.
pub data Typed { tag: Text, words: Text }

// Each corrected reply has its values, with the newest first. `is_complete` is only read by
// old_saves/old_corrections.stet, and its default is for saves that lack it.
pub data Typings { by_reply: Map<Key, List<Typed>> = Map(), is_complete: Bool = false }

pub fn Typings.new() -> Typings { Typings { is_complete: true } }

pub fn Typings.of(self, key: Key) -> [Typed] { @by_reply.get(key) else [] }

// Forgets the values of other tags, and any reply that's then left with none.
pub fn Typings.within(self, tags: [Text]) -> Typings {
  claim every key: Key { result.of(key) == @of(key).filter(it => tags.has(it.tag)) }

  var typings = Typings()
  for key, values in @by_reply {
    kept = values.filter(it => tags.has(it.tag))
    if not kept.is_empty() { typings.by_reply[key] = kept }
  }

  typings
}

// Gives each value that was typed under one tag the tags that `to` returns for its reply.
pub fn Typings.retag(edit self, from: Str, to: fn(Key) -> List<Text>) {
  for key, edit values in @by_reply {
    values = values.flat_map(it => {
      if it.tag == from { to(key).map(tag => Typed { ..it, tag }) } else { [it] }
    })
  }
}
