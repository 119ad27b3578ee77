// Shows the versions of each paragraph one above another, so that what changes falls into columns.
import fields
import extra/data_table
import ../naming/names { Named }
import ../rules/template { Paragraph, Template }
import ./letter { tone }
import ./shortening { Room, shortened }

// One wording of a paragraph, with a text for each of its pieces, and how many replies have it.
data Version { number: Int, uses: Int, texts: List<Text> }
Version is fields.Fields

const versions_shown = 4

// A paragraph's fixed text is shortened to about this many words, to leave room for the blanks.
const room_for_words = 18

pub view LineUp(named: Named) {
  for at, paragraph in named.template.paragraphs key at {
    <section>
      <h3>
        "Paragraph {at + 1} "
        <span class="muted">"in {paragraph.uses()} of {paragraph.used_by.size} replies"</span>
      </h3>
      if paragraph.pieces.any(piece => piece is :blank(_)) {
        <Versions named={named} paragraph={paragraph} label="paragraph {at + 1}"/>
      } else {
        <p class="unchanging">{paragraph.fixed_text("")}</p>
      }
    </section>
  }
}

view Versions(named: Named, paragraph: Paragraph, label: Str) {
  var shows_all = false

  live versions = versions_of(named.template, paragraph)
  live shown: List<Version> = if @shows_all {
    @versions
  } else {
    @versions.first_items(versions_shown)
  }

  live room = room_in(paragraph)
  live columns = columns_of(named, paragraph)
  live table = data_table.table(@shown, version => "{version.number}", @columns, is_paged: false)

  <data_table.Table table={@table} label="Versions of {label}" cards={false} class="versions">
    view cell(version, field) {
      if field.to_int() is some(at) {
        text = version.texts.get(at) else return
        match paragraph.pieces.get(at) {
          some(:blank(_)) if not text.is_empty() => <mark>{text}</mark>
          else => "{shortened(text, @room)}"
        }
      } else {
        "{version.uses} ×"
      }
    }
  </data_table.Table>
  if @versions.size > versions_shown {
    <button class="link" aria-expanded={@shows_all} on.click={@shows_all = not @shows_all}>
      if @shows_all { "Show only the commonest" } else { "Show all {@versions.size} versions" }
      <span class="sr-only">" of {label}"</span>
    </button>
  }
}

// The paragraph's stretches of fixed text share the room.
fn room_in(paragraph: Paragraph) -> Room {
  words = room_for_words / paragraph.pieces.count(it => it is :fixed(_)).clamp(1, 4)
  Room { most: words + 1, at_start: words / 2, at_end: words / 2 }
}

// The commonest version comes first.
fn versions_of(template: Template, paragraph: Paragraph) -> List<Version> {
  var versions = Map<List<Text>, Version>()
  for row, is_used in paragraph.used_by {
    if not is_used { continue }
    entry = template.entry(row)
    texts = paragraph.pieces.map(piece => template.piece_text(piece, entry))
    versions.get_or_insert(texts, Version { number: row, uses: 0, texts }).uses += 1
  }

  versions.values().sorted_by(version => -version.uses)
}

// A column is known by its piece's place. The space between two blanks doesn't need one.
fn columns_of(named: Named, paragraph: Paragraph) -> List<data_table.Column> {
  var columns: List<data_table.Column> = [
    data_table.column("uses", "Replies", sortable: false, cell_class: "uses"),
  ]
  for at, piece in paragraph.pieces {
    match piece {
      :fixed(text) => if not text.is_blank() {
        columns.push(data_table.column("{at}", "", cell_class: "wording", has_data: false))
      }
      :blank(blank) => {
        field = named.template.fields.field_of[blank]
        columns.push(
          data_table.column(
            "{at}",
            named.tag(:field(field)),
            cell_class: "tone-{tone(field)}",
            has_data: false,
          )
        )
      }
    }
  }

  columns
}
