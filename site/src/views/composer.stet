// A form for trying a template out on a new reply.
import icons { Icon }
import text_search
import widgets/combobox
import ../naming/names { Named }
import ../new_reply { Answers }
import ../rules/fields
import ../workspace
import ./letter { FilledLetter, tone }
import ./sharing

const most_suggestions = 8

// This is kept outside the view, so that a look at another pane doesn't lose a half-written reply.
var answers = Answers {}

task forget_answers {
  restart on workspace.replies

  @answers = Answers {}
}

pub view Composer(named: Named) {
  live entry = @answers.entry(named)
  live missing = new_reply.missing_fields(named, @entry)

  <div class="beside">
    <FilledLetter named={named} entry={@entry} missing={@missing}/>
    <div class="answers">
      // The checkboxes come first, since ticking one can add fields.
      for part in named.parts.sorted_by(it => it is :field(_)) key named.tag(part) {
        tag = named.tag(part)
        match part {
          :field(field) => if new_reply.is_used(named, @entry, field) {
            <Answer named={named} field={field}/>
          }
          :paragraph(at) => <label>
            <input
              type="checkbox"
              checked={@entry.included[at]}
              on.change={@answers.ticked[tag] = checked}
            />
            {tag}
          </label>
        }
      }
      <div class="row">
        <button
          disabled={not @missing.is_empty()}
          on.click={sharing.copy_text(new_reply.text(named, @entry), "reply")}
        >
          <Icon name={icons.clipboard_copy}/>"Copy reply"
        </button>
        <button class="ghost" disabled={@answers == Answers {}} on.click={@answers = Answers {}}>
          "Clear"
        </button>
      </div>
      if not @missing.is_empty() {
        <small class="muted">"{@missing.size.with_noun("field", "fields")} still to fill."</small>
      }
    </div>
  </div>
}

// The field's past values are offered as it's typed in.
view Answer(named: Named, field: Size) {
  live tag = named.tag(:field(field))
  live typed = Text(@answers.typed.get(@tag) else "")
  live past = fields.commonest_first(named.template.fields.values[field])
    .map(value => Text(value.trim()))
    .filter(value => not value.is_empty())
  live options: List<Text> =
    @past.filter(value => text_search.contains(value, @typed)).first_items(most_suggestions)

  <div class="answer">
    <label class="tag tone-{tone(field)}" for="answer-{field}">{@tag}</label>
    <combobox.Combobox
      id="answer-{field}"
      placeholder={@past.first().map(value => "e.g. {value}")}
      text={@typed}
      options={@options}
      on.input={@answers.typed[@tag] = value}
      on.pick={@answers.typed[@tag] = value}
    >
      view row(option) { "{option}" }
    </combobox.Combobox>
  </div>
}
