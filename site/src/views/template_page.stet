// One template.
import icons { Icon }
import widgets/dialog
import widgets/tabs
import ../naming/names { Named }
import ../workspace
import ./composer { Composer }
import ./editor
import ./line_up { LineUp }
import ./naming_panel { NamingPanel }
import ./results
import ./sharing { TemplateButtons }
import ./values_table { ValuesTable }

table Pane | label: Str {
  template | "Template"
  line_up  | "Line-up"
  values   | "Values"
  write    | "Write a reply"
}

// The same pane stays open from one template to the next.
var pane = Pane.template

action remove(named: Named) {
  skip if running

  id = named.own_id() else return
  if await dialog.confirm(
    "Remove “{named.title}”?",
    detail: "Your wording goes for good, and its replies go where they'd be without it.",
    accept: "Remove it",
    is_destructive: true,
  ) {
    results.open(named)
    workspace.remove_own(id)
  }
}

pub view TemplatePage(named: Named) {
  template = named.template
  optional = template.paragraphs.count(paragraph => paragraph.is_optional())
  is_own = named.own_id() is not none

  <article class="page" aria-label={named.title}>
    <header>
      <input
        aria-label="Name of the template"
        data-tip="Rename this template"
        autocomplete="off"
        value={named.title}
        on.change={workspace.name_template(named, names.as_title(value))}
      />
      <TemplateButtons named={named}>
        <button
          aria-haspopup="dialog"
          disabled={not workspace.is_current}
          on.click={editor.edit_template(named)}
        >
          <Icon name={icons.square_pen}/>"Edit template"
        </button>
      </TemplateButtons>
      <ul class="facts">
        if is_own { <li><span class="badge primary">"Mine"</span></li> }
        match template.replies.size {
          0 => <li>"It has no replies"</li>
          1 => <li class="success"><Icon name={icons.badge_check}/>"Reproduces its one reply"</li>
          else => <li class="success">
            <Icon name={icons.badge_check}/>"Reproduces all {template.replies.size} of its replies"
          </li>
        }
        <li>{template.fields.values.size.with_noun("field", "fields")}</li>
        <li>{optional.with_noun("optional paragraph", "optional paragraphs")}</li>
      </ul>
      if is_own {
        <button class="ghost small" on.click={remove(named)}>
          <Icon name={icons.trash_2}/>"Remove template"
        </button>
      }
    </header>
    <tabs.Tabs
      id="panes"
      aria-label="Views of this template"
      items={Pane.all}
      selected={@pane}
      on.select={@pane = value}
    >
      view label(choice) { "{choice.label}" }
    </tabs.Tabs>
    <tabs.Panel id="panes" class="pane">
      // What's been sorted or searched for in a pane is about these fields and no others.
      match @pane {
        :template => <NamingPanel named={named}/>
        :line_up => <LineUp named={named} key={named.tags.all.join(" ")}/>
        :write => <Composer named={named}/>
        :values => <ValuesTable named={named} key={named.tags.all.join(" ")}/>
      }
    </tabs.Panel>
  </article>
}
