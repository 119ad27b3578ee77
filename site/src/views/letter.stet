// Draws a template as a letter.
import ../naming/names { Named, Part }
import ../rules/template { Entry, Paragraph }

// Which of the style sheet's ten colors a field or a template has.
pub fn tone(index: Int) -> Int { index % 10 }

// Each blank shows its field's name, and a click on it is a shortcut to where that's typed.
pub view BlankLetter(named: Named, ringed: Part?, on.pick: Part) {
  <div class="letter">
    for at, paragraph in named.template.paragraphs key at {
      if paragraph.is_optional() {
        <div class="optional" class.ringed={ringed == named.section(at)}>
          <small>
            "Optional, in {paragraph.uses()} of {paragraph.used_by.size}: "
            <code>{named.tag(named.section(at))}</code>
          </small>
          <Tagged named={named} paragraph={paragraph} ringed={ringed} on.pick={on.pick(value)}/>
        </div>
      } else {
        <Tagged named={named} paragraph={paragraph} ringed={ringed} on.pick={on.pick(value)}/>
      }
    }
  </div>
}

view Tagged(named: Named, paragraph: Paragraph, ringed: Part?, on.pick: Part) {
  <p>
    for at, piece in paragraph.pieces key at {
      match piece {
        :fixed(text) => "{text}"
        :blank(blank) => {
          field = named.template.fields.field_of[blank]
          if named.template.fields.blanks[blank].brings_space { " " }
          <span
            class="tag shortcut-tag tone-{tone(field)}"
            class.ringed={ringed == Part.field(field)}
            role="presentation"
            on.click={on.pick(:field(field))}
          >
            {named.tag(:field(field))}
          </span>
        }
      }
    }
  </p>
}

// Each blank shows its value, or its name if its field is one of those that are `missing`.
pub view FilledLetter(named: Named, entry: Entry, missing: [Size] = []) {
  template = named.template

  <div class="letter filled">
    for at, paragraph in template.paragraphs key at {
      if entry.included.get(at) != true { continue }
      <p>
        for place, piece in paragraph.pieces key place {
          text = template.piece_text(piece, entry)
          match piece {
            :fixed(_) => "{text}"
            :blank(blank) => {
              field = template.fields.field_of[blank]
              if text.starts_with(" ") { " " }
              if missing.has(field) {
                <span class="tag tone-{tone(field)}">{named.tag(:field(field))}</span>
              } else if not text.is_empty() {
                <mark class="tone-{tone(field)}">{text.trim_start()}</mark>
              }
            }
          }
        }
      </p>
    }
  </div>
}
