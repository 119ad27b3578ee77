// The replies that fit no template, each with the reason and its nearest miss.
import extra/diff_view
import extra/prose_diff
import widgets/dialog
import ../pile
import ../search/discovery { Findings, Reason }
import ../search/near_misses { NearMiss }
import ../workspace

table heading(reason: Reason) -> Str {
  :most_taken     => "Yours took most of their template"
  :too_few_left   => "Yours left too few for their template"
  :one_off_edit   => "A one-off edit"
  :rare_paragraph => "A paragraph that too few have"
  :reordered      => "Paragraphs in another order"
  :too_few        => "Too few alike"
  :too_loose      => "Too little fixed text"
  :unlike         => "Like no other"
  :refused        => "Failed the check"
}

table advice(reason: Reason) -> Str {
  :most_taken     => "Their template lost more than half of its replies to yours, and these don't fit your wording."
  :too_few_left   => "Their template lost replies to yours, and was left with fewer than “Smallest template”."
  :one_off_edit   => "Lower “One-off edits” to let these in, with a blank for each edit."
  :rare_paragraph => "Lower “Optional paragraph” to let these in."
  :reordered      => "A template has one order, and too few replies have this one."
  :too_few        => "Lower “Smallest template” to make templates of these."
  :too_loose      => "These were grouped, but a template for them would be mostly blanks."
  :unlike         => "Lower “Separate template” to group these with others."
  :refused        => "The template that was found for these didn't reproduce them, so it was dropped."
}

// A pile can have thousands of leftovers, so more are drawn on request.
const batch_size = 24

pub view LeftoversPage(findings: Findings) {
  <article class="page" aria-label="Leftovers">
    <header>
      <h2>"Leftovers"</h2>
      <p class="muted">
        if findings.sorting.leftovers.is_empty() {
          "There are none. Every reply fits a template."
        } else if findings.sorting.templates.is_empty() {
          "No templates were found. Check that each card below is one whole reply, or move the sliders."
        } else {
          "These fit no template. Where one came close, the words that it doesn't have are marked."
        }
      </p>
    </header>
    for reason in Reason.all {
      replies = findings.sorting.leftovers.filter(reply => findings.reasons.get(reply) == reason)
      if not replies.is_empty() {
        <Shelf findings={findings} reason={reason} replies={replies}/>
      }
    }
  </article>
}

view Shelf(findings: Findings, reason: Reason, replies: [Size]) {
  var limit = batch_size

  <section>
    <h3>"{heading(reason)} " <span class="badge">{replies.size}</span></h3>
    <p class="muted">{advice(reason)}</p>
    <ul>
      for reply in replies.first_items(@limit) {
        <Card
          replies={findings.sorting.replies}
          reply={reply}
          near_miss={findings.near_misses.get(reply)}
        />
      }
    </ul>
    if replies.size > @limit {
      <button on.click={@limit += batch_size}>"Show more ({replies.size - @limit} to go)"</button>
    }
  </section>
}

view Card(replies: [Text], reply: Size, near_miss: read NearMiss?) {
  var is_comparing = false

  <li>
    <h4>"Reply {reply + 1}"</h4>
    if near_miss is some(near) {
      <div class="letter">
        for at, stretches in near.paragraphs key at {
          <p>
            for place, stretch in stretches key place {
              if stretch.is_new {
                <mark class="tone-8">{stretch.text}</mark>
              } else {
                "{stretch.text}"
              }
            }
          </p>
        }
      </div>
      <button class="link" aria-haspopup="dialog" on.click={@is_comparing = true}>
        "Compare with reply {near.reply + 1}, in “{workspace.templates.get(near.template)?.title else ""}”"
      </button>
      if @is_comparing {
        <Differences
          replies={replies}
          from={near.reply}
          to={reply}
          on.close={@is_comparing = false}
        />
      }
    } else {
      <div class="letter"><p>{replies[reply]}</p></div>
    }
  </li>
}

view Differences(replies: [Text], from: Size, to: Size, on.close) {
  <dialog.Dialog class="wide-dialog" aria-label="Differences" on.close={on.close()}>
    <h2>"From reply {from + 1}, which fits, to reply {to + 1}"</h2>
    <diff_view.Prose
      class="differences"
      before={prose_of(replies[from])}
      after={prose_of(replies[to])}
      whole_text={true}
    />
    <footer class="row"><button class="end" on.click={on.close()}>"Close"</button></footer>
  </dialog.Dialog>
}

fn prose_of(reply: Str) -> List<prose_diff.Paragraph> {
  prose_diff.from_text(pile.lines_of(reply).filter(line => not pile.is_blank(line)).join("\n"))
}
