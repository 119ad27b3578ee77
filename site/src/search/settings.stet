// What the sliders set.
import json { Json }
import ./likeness { Percent }

pub type GroupSize = Int where 2 <= it <= 20

pub data Settings {
  // Replies that are less alike than this get separate templates.
  reply_likeness: Percent = 55,
  // A paragraph that a smaller share of a template's replies have splits those replies off.
  optional_share: Percent = 10,
  // Paragraphs that are less alike than this are different ones, and not one with blanks.
  paragraph_likeness: Percent = 45,
  // The share of a template's replies that may be set aside, to spare it a blank for each one's
  // edit.
  edit_allowance: Percent = 25,
  least_replies: GroupSize = 4,
}

pub Settings is Json

pub table Slider     | label: Str           | least: Int | most: Int {
  reply_likeness     | "Separate template"  | 0          | 100
  optional_share     | "Optional paragraph" | 0          | 100
  paragraph_likeness | "Reworded paragraph" | 0          | 100
  edit_allowance     | "One-off edits"      | 0          | 50
  least_replies      | "Smallest template"  | 2          | 20
}

pub fn Settings.position(self, slider: Slider) -> Int {
  match slider {
    :reply_likeness => @reply_likeness
    :optional_share => @optional_share
    :paragraph_likeness => @paragraph_likeness
    :edit_allowance => @edit_allowance
    :least_replies => @least_replies
  }
}

pub fn Settings.slide(edit self, slider: Slider, position: Int) {
  within = position.clamp(slider.least, slider.most)
  match slider {
    :reply_likeness => @reply_likeness = within
    :optional_share => @optional_share = within
    :paragraph_likeness => @paragraph_likeness = within
    :edit_allowance => @edit_allowance = within
    :least_replies => @least_replies = within
  }
}
