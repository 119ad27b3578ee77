// One template.
import icons { Icon }
import widgets/tabs
import ../naming/names { Named }
import ../workspace
import ./composer { Composer }
import ./line_up { LineUp }
import ./naming_panel { NamingPanel }
import ./sharing { TemplateButtons }
import ./values_table { ValuesTable }

table Pane | label: Str {
  template | "Template"
  line_up  | "Line-up"
  values   | "Values"
  write    | "Write a reply"
}

// The same pane stays open from one template to the next.
var pane = Pane.template

pub view TemplatePage(named: Named) {
  template = named.template
  optional = template.paragraphs.count(paragraph => paragraph.is_optional())

  <article class="page" aria-label={named.title}>
    <header>
      <input
        aria-label="Name of the template"
        data-tip="Rename this template"
        autocomplete="off"
        value={named.title}
        on.change={workspace.name_template(named.template, names.as_title(value))}
      />
      <TemplateButtons named={named}/>
      <ul class="facts">
        <li class="success">
          <Icon name={icons.badge_check}/>"Reproduces all {template.replies.size} of its replies"
        </li>
        <li>{template.fields.values.size.with_noun("field", "fields")}</li>
        <li>{optional.with_noun("optional paragraph", "optional paragraphs")}</li>
      </ul>
    </header>
    <tabs.Tabs
      id="panes"
      aria-label="Views of this template"
      items={Pane.all}
      selected={@pane}
      on.select={@pane = value}
    >
      view label(choice) { "{choice.label}" }
    </tabs.Tabs>
    <tabs.Panel id="panes" class="pane">
      // What's been sorted or searched for in a pane is about these fields and no others.
      match @pane {
        :template => <NamingPanel named={named}/>
        :line_up => <LineUp named={named} key={named.tags.all.join(" ")}/>
        :write => <Composer named={named}/>
        :values => <ValuesTable named={named} key={named.tags.all.join(" ")}/>
      }
    </tabs.Panel>
  </article>
}
