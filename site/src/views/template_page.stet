// One template.
import icons { Icon }
import ../naming/names { Named }
import ../workspace
import ./naming_panel { NamingPanel }

pub view TemplatePage(named: Named) {
  template = named.template
  optional = template.paragraphs.count(paragraph => paragraph.is_optional())

  <article class="page" aria-label={named.title}>
    <header>
      <input
        aria-label="Name of the template"
        data-tip="Rename this template"
        autocomplete="off"
        value={named.title}
        on.change={workspace.name_template(named.template, names.as_title(value))}
      />
      <ul class="facts">
        <li class="success">
          <Icon name={icons.badge_check}/>"Reproduces all {template.replies.size} of its replies"
        </li>
        <li>{template.fields.values.size.with_noun("field", "fields")}</li>
        <li>{optional.with_noun("optional paragraph", "optional paragraphs")}</li>
      </ul>
    </header>
    <NamingPanel named={named}/>
  </article>
}
