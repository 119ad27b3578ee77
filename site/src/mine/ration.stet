// Repeated tags can take any amount of work to match, so it's rationed. A unit of work is a move in
// the search, or a byte that's compared.
import ./flat { Flat }

pub data OutOfWork {}

pub type Ration { left: Int }

// Each reply has an allowance for its size, and there's a reserve for the few that need more.
const work_per_byte = 12
const reserve = 2_000_000

// Returns the reserve, for a pile's replies to share.
pub fn Ration.for_pile() -> Ration { Ration { left: reserve } }

// Adds the next reply's allowance. What the others left over refills the reserve, and what they
// overspent is forgiven.
pub fn Ration.top_up(edit self, reply: Flat) {
  @left = @left.clamp(0, reserve) + work_per_byte * reply.text.size
}

// Returns a reply's allowance, with a whole reserve to itself.
pub fn Ration.for_one(reply: Flat) -> Ration {
  Ration { left: reserve + work_per_byte * reply.text.size }
}

const neat_work_per_byte = 200
const least_neat_work = 20_000

// Looking for a neater fit is rationed apart, so it can't cost this reply or another its place.
pub fn Ration.for_neatness(reply: Flat) -> Ration {
  Ration { left: least_neat_work + neat_work_per_byte * reply.text.size }
}

pub fn Ration.spend_on_move(edit self) {
  @left -= 1
  if @left < 0 { fail OutOfWork {} }
}

// A move that has begun is always finished, so this can overspend.
pub fn Ration.spend_on_byte(edit self) { @left -= 1 }
