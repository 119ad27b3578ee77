// A pile to try the page on. It's written the way a real one grows: from a few stock replies, by
// agents who have their own habits, and who now and then reword something.
import random { Rng }
import ./pile { Pile }

// A paragraph that begins with a number goes in that percentage of the replies.
data Stock { copies: Int, paragraphs: List<Text> }

const stock_replies: List<Stock> = [
  Stock {
    copies: 62,
    paragraphs: [
      "I'm sorry that your <item> went missing. I've checked the logs for <realm> and can see that it vanished on <date>, so I've sent a replacement to your in-game mailbox.",
      "35 As an apology for the trouble, I've also added <gift> Embers to your wallet.",
      "Please log out and back in, and the <item> will be waiting for you. Mail expires after 30 days, so do collect it soon.",
      "30 <survey>",
    ],
  },
  Stock {
    copies: 48,
    paragraphs: [
      "Your refund for the <pack> (order #<order>) has been approved. We've returned $<price> to your <payment>, and it should arrive within <days> business days.",
      "40 Since part of the <pack> had already been opened, we've removed those goods from your inventory.",
      "If the money hasn't shown up by then, reply to this message and quote order #<order>.",
      "25 <survey>",
    ],
  },
  Stock {
    copies: 40,
    paragraphs: [
      "Good news: we've confirmed that the account is yours, and it's unlocked again. A link to choose a new password is on its way to <email>, and works for <hours> hours.",
      "45 The last sign-in before the lock came from <city>. If that wasn't you, please change the password of your email account as well.",
      "We strongly recommend turning on two-step verification under Settings. Stay safe out there, <player>!",
    ],
  },
  Stock {
    copies: 34,
    paragraphs: [
      "We've finished reviewing your appeal. The <ban>-day suspension for <offense> was applied correctly, so it will stay in place until <date>.",
      "30 Because this isn't the first penalty on the account, another violation may lead to a permanent ban.",
      "I know this isn't the answer you were hoping for. You can read our code of conduct in the help center.",
    ],
  },
  Stock {
    copies: 28,
    paragraphs: [
      "<thanks> the bug in <quest>. Our testers have reproduced it on <platform>, and a fix is planned for patch <patch>.",
      "50 In the meantime, abandoning <quest> and picking it up again from the notice board usually gets things moving.",
      "Reports like yours really do make the game better for everyone.",
      "20 <survey>",
    ],
  },
  Stock {
    copies: 18,
    paragraphs: [
      "Your character <hero> has been moved to <realm>, along with all gear, mounts and currency. Guild membership doesn't carry over, so <hero> will need a new invitation.",
      "Your next free transfer will be available on <date>.",
    ],
  },
]

// The choices for each blank, with bars between them.
const choices: List<(Text, Text)> = [
  (
    "player",
    "Priya|Tomás|Wen|Aisha|Lars|Noor|Kenji|Olu|Freya|Mateo|Ines|Dmitri|Zoë|Hana|Callum|Yusuf|Bea|Ravi|Sunny|Elliot|Marek|Amara|Theo|Lucía",
  ),
  (
    "item",
    "Frostbite Dagger|Cloak of Embers|Gilded Fishing Rod|Stormcaller Staff|Moonwell Ring|Ashen Greatshield|Lantern of the Deep|Wyvern Saddle|Thornwood Bow",
  ),
  ("realm", "Northreach|Duskmere|Saltmarsh|Highfen|Old Cinder"),
  ("gift", "50|100|100|250"),
  ("pack", "Starter Bundle|Season Pass|Dragon Hoard|Explorer Pack|Winter Wardrobe"),
  ("price", "4.99|9.99|14.99|24.99|49.99"),
  ("payment", "credit card|PayPal account|debit card|store wallet"),
  ("days", "3|5|5|10"),
  ("hours", "24|24|48"),
  ("city", "Lisbon|Toronto|Osaka|Nairobi|Gdańsk|Santiago|Perth"),
  ("ban", "3|7|14|30"),
  ("offense", "abusive chat|using bots|gold selling|match fixing"),
  ("thanks", "Thanks for reporting|Thanks for reporting|Thank you for telling us about"),
  ("quest", "The Sunken Bell|A Debt of Feathers|Smoke over Highfen|The Last Ferry"),
  ("platform", "PC|PC|PlayStation 5|Switch|Xbox"),
  ("patch", "2.4.1|2.4.2|2.5"),
  ("hero", "Brightaxe|Mossfoot|Vexa|Sir Pounce|Quill|Grimble|Nettle|Old Maud"),
  (
    "survey",
    "If you have a minute, we'd love to hear how we did. There's a short survey at the bottom of this ticket.",
  ),
]

data Agent { name: Text, greeting: Text, sign_off: Text }

const agents: List<Agent> = [
  Agent { name: "Mara", greeting: "Hi", sign_off: "Happy adventuring" },
  Agent { name: "Jonas", greeting: "Hello", sign_off: "Best regards" },
  Agent { name: "Keiko", greeting: "Hi", sign_off: "Best regards" },
  Agent { name: "Dev", greeting: "Hey there", sign_off: "Cheers" },
  Agent { name: "Rosa", greeting: "Hello", sign_off: "Happy adventuring" },
]

// Each is made once, in the first reply that it suits.
const one_off_edits: List<(Text, Text)> = [
  ("went missing", "disappeared like that"),
  ("do collect it soon", "don't leave it too long"),
  ("has been approved", "has finally been approved"),
  ("Good news", "Great news"),
  ("strongly recommend", "really, really recommend"),
  ("hoping for.", "hoping for, and I'm sorry."),
  ("in the help center.", "in the help center.\n\nAnd please stop sending pizzas to our office."),
]

const odd_replies: List<Text> = [
  "Hi Olu,\n\nNo, the chicken in Saltmarsh can't be tamed. Many have tried.\n\nCheers,\nDev",
  "Dear Mrs. Alvarez,\n\nThank you for your letter. We were all moved to hear what the guild meant to your son, and our art team would be honored to place a small memorial by the lake.\n\nWith sympathy,\nRosa",
  "Hola Lucía,\n\nYa hemos cambiado el idioma de tu cuenta. ¡Que disfrutes del juego!\n\nUn saludo,\nRosa",
  "Closing this as a duplicate of ticket 88213.",
  "Hello Theo,\n\nCongratulations to you both! We can't reserve the cathedral, but it's usually quiet on Tuesday mornings.\n\nBest regards,\nJonas",
  "Hi Wen,\n\nCould you send us a screenshot of the error? We can't tell much without it.\n\nMara",
  "Hi Bea,\n\nCould you send us a screenshot of the receipt? We can't tell much without it.\n\nMara",
  "Hey there Ravi,\n\nPress inquiries go to our publisher, so I've passed your questions along.\n\nCheers,\nDev",
  "Hi Hana,\n\nThe soundtrack comes out on vinyl in spring. I've asked for a copy too!\n\nKeiko",
  "sorry, wrong ticket, please ignore my last message",
]

pub fn pile() -> Pile { Pile { text: replies().join("\n\n---\n\n") } }

pub fn replies() -> List<Text> {
  var rng = random.new(2027), written = List<Text>()
  for stock in stock_replies {
    for _ in 0..stock.copies { written.push(write(stock, edit rng)) }
  }

  for (usual, edited) in one_off_edits {
    at = written.find_where(reply => reply.contains(usual) and not is_edited(reply)) else continue
    written[at] = written[at].replace(usual, edited)
  }

  written.extend(odd_replies)
  rng.shuffle(edit written)
  written
}

fn is_edited(reply: Str) -> Bool { one_off_edits.any(((_, edited)) => reply.contains(edited)) }

fn write(stock: Stock, edit rng: Rng) -> Text {
  agent = agents[rng.below(agents.size)]
  var reply = "{agent.greeting} <player>,\n\n"
  for paragraph in stock.paragraphs {
    (first, rest) = paragraph.cut(' ')
    match first.to_int() {
      none => reply.add("{paragraph}\n\n")
      some(percent) => if rng.below(100) < percent { reply.add("{rest else ""}\n\n") }
    }
  }

  reply.add("{agent.sign_off},\n{agent.name}\nEmberfall Support")
  for (blank, values) in choices { reply = reply.replace("<{blank}>", one_of(values, edit rng)) }

  month = one_of("March|April|May|June|October", edit rng)
  mailbox = one_of("pixel|raven|moth|comet|fern|otter", edit rng)
  reply
    .replace("<date>", "{month} {1 + rng.below(28)}")
    .replace("<order>", "{410_000 + rng.below(90_000)}")
    .replace("<email>", "{mailbox}{rng.below(100)}@example.com")
}

fn one_of(values: Str, edit rng: Rng) -> Text {
  options = values.split('|').list()
  options[rng.below(options.size)]
}
