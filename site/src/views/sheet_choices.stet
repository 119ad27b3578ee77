// Lets the lead say how a sheet is cut, and which column has the replies.
import ../sheets/grid { Separator }
import ../sheets/headings
import ../pile { Choice }
import ../sheets/sheet { Layout, Reading }

// A `name` tells a sheet from the others that it's joined to. It draws nothing for other text.
pub view SheetChoices(layout: Layout, reading: Reading, name: Str? = none, on.choose: Choice) {
  cut = reading.cut else return
  labels = headings.labels(cut.headings)
  of_name = if name is some(shown) { " for {shown}" } else { Text("") }

  <div class="sheet-choices">
    if name is some(shown) { <strong>{shown}</strong> }
    <label>
      "Separator"
      <select
        aria-label="Separator{of_name}"
        value={layout.separator}
        on.change={on.choose(:separator(value))}
      >
        <option value="">
          "Best guess"
          if layout.separator is none { ": {cut.separator.label}" }
        </option>
        for choice in Separator.all { <option value={choice.name}>{choice.label}</option> }
      </select>
    </label>
    <label>
      "Column"
      <select
        aria-label="Column{of_name}"
        value={layout.column}
        on.change={on.choose(:column(value))}
      >
        <option value="">
          "Best guess"
          if layout.column is none and labels.get(cut.column) is some(label) { ": {label}" }
        </option>
        for at, label in labels key at { <option value="{at}">{label}</option> }
      </select>
    </label>
    if reading.replies.is_empty() and reading.omissions.unreadable_line is none {
      <small class="warning">"This column has no replies."</small>
    }
  </div>
}
