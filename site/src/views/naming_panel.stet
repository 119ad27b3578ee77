// The template beside a list of its fields and optional paragraphs, where they're named.
import ../naming/names { Named, Part }
import ../naming/suggestions
import ../rules/fields
import ../workspace
import ./letter { BlankLetter, tone }

const values_shown = 3

pub view NamingPanel(named: Named) {
  // The part whose name is being edited is ringed in the letter.
  var focused: Part? = none

  <div class="beside">
    <BlankLetter named={named} ringed={@focused} on.pick={Window.focus(id_of(value))}/>
    <div class="parts" tabindex="-1">
      <h3>"Name the fields"</h3>
      if named.template.fields.values.is_empty() {
        <p class="muted">"There are none. This text never changes."</p>
      }
      for at, part in named.parts key at {
        if part is :paragraph(_) and at == named.template.fields.values.size {
          <h3>"Name the optional paragraphs"</h3>
        }
        <PartName named={named} part={part} on.focus={@focused = part} on.blur={@focused = none}/>
      }
    </div>
  </div>
}

fn id_of(part: Part) -> HtmlName {
  match part {
    :field(field) => "field-{field}"
    :paragraph(at) => "paragraph-{at}"
  }
}

view PartName(named: Named, part: Part, on.focus, on.blur) {
  var objection: Text? = none

  // An objection is about one set of replies, and goes when the sliders change that.
  task drop_objection {
    restart on named.template.replies

    @objection = none
  }

  fn rename(typed: Str) {
    tag = suggestions.as_tag(typed)
    @objection = named.objection(part, tag)
    if @objection is none { workspace.name_part(named, part, tag) }
  }

  <div class={if part is :field(field) { "part tone-{tone(field)}" } else { "part" }}>
    <input
      id={id_of(part)}
      aria-label={label_of(part)}
      autocomplete="off"
      autocapitalize="off"
      spellcheck="false"
      value={named.tag(part)}
      on.change={rename(value)}
      on.focus={on.focus()}
      on.blur={on.blur()}
    />
    <small>
      match part {
        :field(field) => <CommonValues values={named.template.fields.values[field]}/>
        :paragraph(at) => <span class="values">
          {named.template.paragraphs[at].fixed_text("…")}
        </span>
      }
    </small>
    if part is :field(field) { <Joining named={named} field={field}/> }
    if @objection is some(objection) { <p class="danger" role="alert">{objection}</p> }
  </div>
}

fn label_of(part: Part) -> Text {
  match part {
    :field(field) => "Name of field {field + 1}"
    :paragraph(at) => "Name of paragraph {at + 1}"
  }
}

// Says that a field fills several blanks, and offers to undo that, or to redo it.
view Joining(named: Named, field: Size) {
  blanks = named.template.fields.blanks_of(field)
  tag = named.tag(:field(field))

  if blanks.size > 1 {
    <small class="joining">
      "{blanks.size} blanks that always agree."
      <button class="link" aria-label="Separate {tag}" on.click={workspace.separate(named, field)}>
        "Separate"
      </button>
    </small>
  } else if named.template.fields.blanks[blanks[0]].is_apart {
    <small class="joining">
      "Kept as a field of its own."
      <button class="link" aria-label="Rejoin {tag}" on.click={workspace.rejoin(named, field)}>
        "Rejoin"
      </button>
    </small>
  }
}

view CommonValues(values: [Text?]) {
  common = fields.commonest_first(values)
  shown = common.first_items(values_shown)
    .map(value => Text(if value.is_empty() { "(empty)" } else { value.trim() }))

  <span class="values">{shown.join(" · ")}</span>
  if common.size > values_shown { <span class="more">" +{common.size - values_shown}"</span> }
}
