// Where a search has got to, and where it has been.

// How a blank is to be cut from those that touch it. Once one has been cut `at_end`, that has
// `passed`, and the others stay empty.
pub type Boundary = anywhere | at_sign | at_end | passed

// The steps before `step` have given the reply up to `at`. `context` changes with each choice for a
// tag that recurs, so the rest of the search goes the same way from any two spots that are equal.
// `last_resorts` is how many more are allowed. A bare paragraph that has started where one of the
// reply's does is whole if it `ends_at` that one's end.
pub data Spot {
  step: Size,
  at: Size,
  context: Int,
  last_resorts: Int,
  boundary: Boundary = :anywhere,
  ends_at: Size? = none,
}

pub fn Spot.after_last_resort(self) -> Spot? {
  if @last_resorts > 0 { Spot { ..self, last_resorts: @last_resorts - 1 } } else { none }
}

// A spot is visited as the `start` of a step, or as the `end` of that step's value.
pub type Edge = start | end

pub type Visit = first | repeat

// A search ends at the first fit, so whatever it has visited before has failed. `contexts` has the
// context of each spot's latest visit, by the spot's number.
pub type Visits { step_count: Size, place_count: Size, contexts: Map<Int, Int> = Map() }

pub fn Visits.new(step_count: Size, reply_size: Size) -> Visits {
  Visits { step_count, place_count: reply_size + 1 }
}

pub fn Visits.record(edit self, spot: Spot, edge: Edge) -> Visit {
  latest = @contexts.put(@number_of(spot, edge), spot.context)
  if latest == spot.context { :repeat } else { :first }
}

// A record as the key would take twice as long. So all that tells two visits apart, but their
// context, is written as the digits of one number, each in a base that it never reaches.
fn Visits.number_of(self, spot: Spot, edge: Edge) -> Int {
  var number = spot.last_resorts
  number = number * Boundary.all.size + Int(spot.boundary)
  number = number * @place_count + (spot.ends_at else 0)
  number = number * @step_count + spot.step
  number = number * @place_count + spot.at
  number * Edge.all.size + Int(edge)
}

test "a visit is only a repeat if its edge and every part of its spot are the same" {
  var spots = List<Spot>()
  for step in 0..2 {
    for at in 0..=2 {
      for boundary in Boundary.all {
        for (last_resorts, ends_at) in [
          (0, none), (0, some(Size(2))), (1, none), (1, some(Size(1))),
        ] {
          spots.push(Spot { step, at, context: 0, last_resorts, boundary, ends_at })
        }
      }
    }
  }

  var visits = Visits(2, 2)
  for (context, expected) in [(0, Visit.first), (0, Visit.repeat), (1, Visit.first)] {
    for spot in spots {
      for edge in Edge.all {
        expect visits.record(Spot { ..spot, context }, edge) == expected
      }
    }
  }
}
