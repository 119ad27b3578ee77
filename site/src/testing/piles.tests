// The piles that several files of tests start from.

const players: List<Text> = ["Ann", "Bo", "Cy", "Di", "Ed", "Flo", "Gus", "Hal", "Ivy", "Jo"]

const items: List<Text> = [
  "Axe", "Moon Ring", "Axe", "Cap", "Axe", "Moon Ring", "Bow", "Elm", "Orb", "Axe",
]

// Replies 1 to 10 are about a lost item, and the first four of those ask for a rating. Replies 11
// to 14 are about a ban, and 15 is like no other.
pub fn small_pile() -> List<Text> {
  lost = List.filled_by(10, row => {
    rating = if row < 4 { "\n\nPlease rate this reply." } else { "" }
    "Hi {players[row]},\n\nWe found your {items[row]} and put it back in the bag. Have fun, {players[row]}!{rating}"
  })

  bans = [3, 14, 7, 3].map(
    days => "Your ban of {days} days has been reviewed, and it will stay in place."
  )
  lost + bans + ["The chicken can't be tamed."]
}

// Returns a reply for each of four players, with their name and item in place of NAME and ITEM.
pub fn for_four(text: Str) -> List<Text> {
  [("Ann", "Axe"), ("Bo", "Cap"), ("Cy", "Bow"), ("Di", "Orb")].map(
    ((name, item)) => text.replace("NAME", name).replace("ITEM", item)
  )
}

pub const four_replies: List<Text> = for_four("Hi NAME, your ITEM is back.")

// The four replies as a help desk exports them, without the heading.
pub fn ticket_rows(separator: Str = ",") -> Text {
  List
    .filled_by(4, at => {
      cells = ["{101 + at}", "2026-03-0{at + 1}", "\"{four_replies[at]}\""]
      "{cells.join(separator)}\n"
    })
    .join("")
}

pub fn tickets() -> Text { "Ticket,Date of last update,Reply\n{ticket_rows()}" }

// The four replies again, beside the players' messages, which are longer.
pub const desk = `
  Ticket,Player message,Reply
  101,"My axe vanished after the patch and I need it for tonight's raid.","Hi Ann, your Axe is back."
  102,"I logged in this morning and my cap was not in my bag any more.","Hi Bo, your Cap is back."
  103,"The server crashed in the middle of a trade and took my bow.","Hi Cy, your Bow is back."
  104,"Where did my orb go? I only bought it from the shop yesterday.","Hi Di, your Orb is back."

  `

// They're found as one template, `six_found`, but only the first four fit `six_edited`.
pub fn the_six() -> List<Text> {
  for_four("Hi NAME, I have restored your ITEM to your bag.")
    + ["Hi Ed, I've restored your Elm to your bag.", "Hi Flo, I've restored your Fig to your bag."]
}

pub const six_found = `Hi {{player_name}}, {{wording}} restored your {{item}} to your bag.`
pub const six_edited = `Hi {{player_name}}, I have restored your {{item}} to your bag.`

// Reply 3 fits `refund_text` in two ways, and is first given the wrong one.
pub fn the_refunds() -> List<Text> {
  [
    "$4.99 for Axe to Ann",
    "£7.50 for Cap to Bo",
    "$9.99 for Map to Hell to Cy",
    "£2.50 for Orb to Di",
  ].map(middle => "We have refunded {middle} today.")
}

pub const refund_text = `We have refunded {{price}} for {{item}} to {{player}} today.`
