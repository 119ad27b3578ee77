// The result of sorting a pile. The search for templates is guesswork, so it only proposes them.
// Nothing that it proposes reaches the page unless it gets into a Sorting, which keeps the rules.
import ./spacing { normal_form }
import ./template { Template }

// `leftovers` are places in `replies`.
pub type Sorting {
  pub readonly replies: List<Text>,
  pub readonly templates: List<Template>,
  pub readonly leftovers: List<Size>,
}
  // Filling a template with a matched reply's values reproduces that reply.
  claim every template in @templates {
    every row, reply in template.replies {
      reply < @replies.size and template.reproduces(row, @replies[reply])
    }
  }
  // Each reply is listed exactly once, under one template or among the leftovers.
  claim every reply in 0..@replies.size {
    times_matched(@templates, reply) + times_in(@leftovers, reply) == 1
  }
  claim every reply in @leftovers { reply < @replies.size }

spec fn times_in(replies: [Size], reply: Int) -> Int { replies.count(it => it == reply) }

spec fn times_matched(templates: [Template], reply: Int) -> Int {
  templates.sum(template => times_in(template.replies, reply))
}

// Every reply starts out as a leftover.
pub fn Sorting.new(replies: [Text]) -> Sorting {
  claim result.replies == replies and result.templates.is_empty()

  var leftovers = List<Size>()
  for at in 0..replies.size { leftovers.push(at) }
  Sorting { replies, templates: [], leftovers }
}

// Moves a template's replies out of the leftovers, unless that would break a rule.
pub fn Sorting.adopt(edit self, template: Template) -> Bool {
  claim result == every row, reply in template.replies {
    (old @leftovers).has(reply)
      and times_in(template.replies, reply) == 1
      and template.reproduces(row, @replies[reply])
  }

  claim @replies == old @replies
  claim if result { @templates == old @templates + [template] } else { identical(self, old self) }

  for row, reply in template.replies {
    is_free = @leftovers.has(reply) and template.replies.count(it => it == reply) == 1
    if not is_free or not template.reproduces(row, @replies[reply]) { return false }
  }

  @leftovers = without(@leftovers, template.replies)
  @templates.push(template)

  // Each of these was a leftover once, and is now matched once instead.
  prove every reply in template.replies { times_in(old @leftovers, reply) == 1 }
  true
}

fn without(replies: [Size], taken: [Size]) -> List<Size> {
  claim every reply: Size {
    times_in(result, reply) == if taken.has(reply) { 0 } else { times_in(replies, reply) }
  }

  claim every reply in result { replies.has(reply) }

  replies.filter(reply => not taken.has(reply))
}

// The rule about fields, said of a reply and not of columns. The reply is its paragraphs with each
// blank's own value, and any two of those blanks that are one field hold the same text in it.
pub proof fn fields_agree_in_reply(sorting: Sorting, index: Size, row: Size) {
  require index < sorting.templates.size and row < sorting.templates[index].replies.size

  spec template = sorting.templates[index]
  spec fields = template.fields
  spec reply = sorting.replies[template.replies[row]]
  claim any text: Text {
    text.bytes == template.lined_up(row)
      and normal_form(text.char_list()) == normal_form(reply.char_list())
  }

  claim every a in 0..fields.blanks.size {
    every b in 0..fields.blanks.size {
      if template.has_blank(row, a)
          and template.has_blank(row, b)
          and fields.field_of[a] == fields.field_of[b] {
        fields.blanks[a].values[row] is not none
          and fields.blanks[a].values[row] == fields.blanks[b].values[row]
      }
    }
  }
}
