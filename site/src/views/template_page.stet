// One template.
import icons { Icon }
import ../naming/names { Named }
import ./letter { BlankLetter }

pub view TemplatePage(named: Named) {
  template = named.template
  optional = template.paragraphs.count(paragraph => paragraph.is_optional())

  <article class="page" aria-label={named.title}>
    <header>
      <h2>{named.title}</h2>
      <ul class="facts">
        <li class="success">
          <Icon name={icons.badge_check}/>"Reproduces all {template.replies.size} of its replies"
        </li>
        <li>{template.fields.values.size.with_noun("field", "fields")}</li>
        <li>{optional.with_noun("optional paragraph", "optional paragraphs")}</li>
      </ul>
    </header>
    <BlankLetter named={named}/>
  </article>
}
