// Labels that are pinned to stretches of replies. A blank may be wider or narrower once its replies
// are regrouped, so a label counts for any place that overlaps its own.
import ./marks { Mark, Place }

// Where it starts and ends, and its label. Thousands are saved, so it's a tuple.
type Pin = (Int, Int, Text)

pub data Pins { by_mark: Map<Mark, List<Pin>> = Map() }

// This replaces whatever was there. An empty label leaves nothing.
pub fn Pins.put(edit self, places: [Place], label: Str) {
  for place in places {
    edit pins = @by_mark.get_or_insert(place.mark, [])
    pins.retain(pin => not overlaps(pin, place))
    if not label.is_empty() and place.from < place.to { pins.push((place.from, place.to, label)) }
    if pins.is_empty() { _ = @by_mark.swap_remove(place.mark) }
  }
}

pub fn Pins.labels_at(self, places: [Place]) -> List<Text> {
  var labels = List<Text>()
  for place in places {
    for pin in @by_mark.get(place.mark) else continue {
      if overlaps(pin, place) { labels.push(pin.2) }
    }
  }

  labels
}

fn overlaps(pin: Pin, place: Place) -> Bool { max(pin.0, place.from) < min(pin.1, place.to) }
