// The table of values, with a row for each matched reply.
import fields
import icons { Icon }
import text_search
import extra/data_table { Query }
import extra/text_order
import widgets/dialog
import ../naming/names { Named }
import ../workspace
import ./letter { FilledLetter, tone }
import ./value_cell { ValueCell }

data ValuesRow { row: Int, reply: Int, cells: List<Text> }
ValuesRow is fields.Fields

pub view ValuesTable(named: Named) {
  var compared: Int? = none
  var query = Query {}

  // The table can only search and sort by a record's own fields, and these columns aren't known
  // until the page runs. So it's handed a page at a time, as it would be by a server.
  live found = @query.page_of(matching_rows(named, @query))
  live columns = [data_table.column("reply", "Reply")]
    + List.filled_by(named.parts.size, at => column_for(named, at))
  live table = data_table.table(
    @found.rows,
    it => "{it.reply}",
    @columns,
    @query,
    default_sort: "reply",
    server_total: @found.total,
    is_loading: not workspace.is_current,
    on.query: @query = value,
  )

  <p class="hint muted">
    if named.own_id() is none {
      "To correct a value, save the template as mine first: press Edit template, and then Save."
    } else {
      "Press a value to correct it. Enter makes the correction, and Escape drops it."
    }
  </p>
  <data_table.DataTable table={@table} label="Values" cards={false} class="pin-first">
    view buttons() {
      <small class="muted wide-only">
        "Press a reply's number to see it rebuilt from its values."
      </small>
    }
    view cell(record, field) {
      if field.to_int() is some(at) {
        value = record.cells.get(at) else ""
        if named.own_id() is some(id) and has_value(named, record.row, at) {
          <ValueCell
            template_id={id}
            reply={record.reply - 1}
            tag={named.tags.all[at]}
            value={value}
          />
        } else {
          "{value}"
        }
      } else {
        <button
          class="link"
          aria-label="Compare reply {record.reply}"
          on.click={@compared = record.row}
        >
          "{record.reply}"
        </button>
      }
    }
  </data_table.DataTable>
  if @compared is some(row) {
    <Comparison named={named} row={row} on.close={@compared = none}/>
  }
}

// A column is known by its place in `cells`.
fn column_for(named: Named, at: Size) -> data_table.Column {
  match named.parts[at] {
    :field(field) =>
      data_table.column("{at}", named.tags.all[at], cell_class: "value tone-{tone(field)}")
    :paragraph(_) => data_table.column("{at}", named.tags.all[at])
  }
}

// Whether a cell is a field's, and the reply has a paragraph with that field.
fn has_value(named: Named, row: Int, at: Int) -> Bool {
  named.parts.get(at) is some(:field(field))
    and named.template.fields.values[field].get(row) is some(some(_))
}

fn matching_rows(named: Named, query: Query) -> List<ValuesRow> {
  var rows = List.filled_by(named.template.replies.size, row => {
    ValuesRow { row, reply: named.template.replies[row] + 1, cells: named.cells(row, "no") }
  })

  words = query.search_words()
  rows.retain(row => words.all(word => row.cells.any(cell => text_search.contains(cell, word))))

  order = query.order("reply")
  if order.field.to_int() is some(at) {
    text_order.sort_by(edit rows, row => Text(row.cells.get(at) else ""))
  }

  if order.is_descending { rows.reverse() }
  rows
}

// Puts a reply beside the template that's been filled with its values.
view Comparison(named: Named, row: Int, on.close) {
  reply = named.template.replies.get(row) else return

  <dialog.Dialog class="wide-dialog" aria-label="Reply {reply + 1}" on.close={on.close()}>
    <h2>"Reply {reply + 1}"</h2>
    <div class="columns">
      <section>
        <h3>"As it was written"</h3>
        <div class="letter original"><p>{workspace.replies.get(reply) else ""}</p></div>
      </section>
      <section>
        <h3>"The template, filled with its values"</h3>
        <FilledLetter named={named} entry={named.template.entry(row)}/>
      </section>
    </div>
    <footer class="row">
      <span class="success"><Icon name={icons.badge_check}/>" The same, apart from spacing"</span>
      <button class="end" on.click={on.close()}>"Close"</button>
    </footer>
  </dialog.Dialog>
}
