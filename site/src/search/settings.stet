// What the sliders set.
import json { Json }
import ./likeness { Percent }

pub type GroupSize = Int where 2 <= it <= 20

pub data Settings {
  // Replies that are less alike than this get separate templates.
  reply_likeness: Percent = 55,
  // A paragraph that a smaller share of a template's replies have splits those replies off.
  optional_share: Percent = 10,
  // Paragraphs that are less alike than this are different ones, and not one with blanks.
  paragraph_likeness: Percent = 45,
  // The share of a template's replies that may be set aside, to spare it a blank for each one's
  // edit.
  edit_allowance: Percent = 15,
  least_replies: GroupSize = 4,
}

pub Settings is Json
