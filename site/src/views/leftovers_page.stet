// The replies that fit no template, each with the reason and its nearest miss.
import extra/diff_view
import extra/prose_diff
import widgets/dialog
import ../naming/names { Named }
import ../pile
import ../reasons { Reason }
import ../rules/template { Entry }
import ../search/near_misses { NearMiss }
import ../signs { Signs }
import ../sorter { Findings }
import ../workspace
import ./editor
import ./show_more { ShowMore, batch_size }

table heading(reason: Reason) -> Str {
  :most_taken     => "Yours took most of their template"
  :too_few_left   => "Yours left too few for their template"
  :one_off_edit   => "A one-off edit"
  :rare_paragraph => "A paragraph that too few have"
  :reordered      => "Paragraphs in another order"
  :too_few        => "Too few alike"
  :too_loose      => "Too little fixed text"
  :unlike         => "Like no other"
  :refused        => "Failed the check"
}

table advice(reason: Reason) -> Str {
  :most_taken     => "Their template lost more than half of its replies to yours, and these don't fit your wording."
  :too_few_left   => "Their template lost replies to yours, and was left with fewer than “Smallest template”."
  :one_off_edit   => "Lower “One-off edits” to let these in, with a blank for each edit."
  :rare_paragraph => "Lower “Optional paragraph” to let these in."
  :reordered      => "A template has one order, and too few replies have this one."
  :too_few        => "Lower “Smallest template” to make templates of these."
  :too_loose      => "These were grouped, but a template for them would be mostly blanks."
  :unlike         => "Lower “Separate template” to group these with others."
  :refused        => "The template that was found for these didn't reproduce them, so it was dropped."
}

pub view LeftoversPage(findings: Findings) {
  <article class="page" aria-label="Leftovers">
    <header>
      <h2>"Leftovers"</h2>
      <p class="muted">
        if findings.sorting.leftovers.is_empty() {
          "There are none. Every reply fits a template."
        } else if findings.sorting.templates.is_empty() {
          "No templates were found. Check that each card below is one whole reply, or move the sliders."
        } else {
          "These fit no template. Where one came close, the words that it doesn't have are marked."
        }
      </p>
    </header>
    for reason in Reason.all {
      replies = findings.sorting.leftovers.filter(reply => findings.reasons.get(reply) == reason)
      if not replies.is_empty() {
        <Shelf findings={findings} reason={reason} replies={replies}/>
      }
    }
  </article>
}

view Shelf(findings: Findings, reason: Reason, replies: [Size]) {
  var limit = batch_size

  <section>
    <h3>"{heading(reason)} " <span class="badge">{replies.size}</span></h3>
    <p class="muted">{advice(reason)}</p>
    <ul>
      for reply in replies.first_items(@limit) {
        <Card
          replies={findings.sorting.replies}
          reply={reply}
          near_miss={findings.near_misses.get(reply)}
          is_displaced={reason is :most_taken | :too_few_left}
        />
      }
    </ul>
    <ShowMore limit={edit @limit} total={replies.size}/>
  </section>
}

// One that `is_displaced` is left over because of the lead's own template, which is its near miss.
view Card(replies: [Text], reply: Size, near_miss: read NearMiss?, is_displaced: Bool) {
  var is_comparing = false

  <li>
    <h4>"Reply {reply + 1}"</h4>
    if near_miss is some(near) and workspace.templates.get(near.template) is some(named) {
      <div class="letter">
        for at, stretches in near.paragraphs key at {
          <p>
            for place, stretch in stretches key place {
              if stretch.is_new {
                <mark class="tone-8">{stretch.text}</mark>
              } else {
                "{stretch.text}"
              }
            }
          </p>
        }
      </div>
      other = if is_displaced { "your wording" } else { "reply {near.reply + 1}" }
      <button class="link" aria-haspopup="dialog" on.click={@is_comparing = true}>
        "Compare with {other}, in “{named.title}”"
      </button>
      if @is_comparing {
        <Differences
          title="From {other}{if is_displaced { "" } else { ", which fits," }} to reply {reply + 1}"
          before={if is_displaced { wording_for(named, near.reply) } else { replies[near.reply] }}
          after={replies[reply]}
          on.close={@is_comparing = false}
        />
      }
    } else {
      <div class="letter"><p>{replies[reply]}</p></div>
    }
    <button
      class="small"
      aria-haspopup="dialog"
      aria-label="Start a template from reply {reply + 1}"
      on.click={editor.start_from(replies[reply])}
    >
      "Start a template"
    </button>
  </li>
}

// Returns a template's wording, with the paragraphs that one of its replies has.
fn wording_for(named: Named, reply: Size) -> Text {
  template = named.template
  row = template.replies.find(reply) else panic("a near miss's reply is in its template")
  tags = List.filled_by(template.fields.values.size, at => Signs {}.around(named.tag(:field(at))))
  template.fill(Entry { ..template.entry(row), values: tags })
}

view Differences(title: Str, before: Str, after: Str, on.close) {
  <dialog.Dialog class="wide-dialog" aria-label="Differences" on.close={on.close()}>
    <h2>{title}</h2>
    <diff_view.Prose
      class="differences"
      before={prose_of(before)}
      after={prose_of(after)}
      whole_text={true}
    />
    <footer class="row"><button class="end" on.click={on.close()}>"Close"</button></footer>
  </dialog.Dialog>
}

fn prose_of(reply: Str) -> List<prose_diff.Paragraph> {
  prose_diff.from_text(pile.lines_of(reply).filter(line => not pile.is_blank(line)).join("\n"))
}
