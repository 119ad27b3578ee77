// The dialog in which a template's text is edited.
import router
import worker
import widgets/dialog
import ../exports
import ../mine/own { Basis, Own }
import ../mine/parsing
import ../mine/past { Past }
import ../mine/pattern { Pattern }
import ../mine/shares { Forecast }
import ../naming/names { Named }
import ../signs { Signs }
import ../workspace
import ./results
import ./show_more { ShowMore, batch_size }

data Start { basis: Basis, text: Text }

// This is kept outside the results, which go while another tab changes the pile.
var start: Start? = none

pub fn edit_template(named: Named) {
  id = named.own_id()
  @start = Start {
    basis: Basis {
      id,
      title: named.title,
      past: Past.of(named, workspace.replies),
      saved: saved_own(id),
    },
    text: exports.mustache(named),
  }
}

pub fn start_from(reply: Str) {
  @start = Start { basis: Basis { title: "" }, text: exports.mustache_of_reply(reply) }
}

fn saved_own(id: Int?) -> Own? { copy workspace.mine.get(try id) }

pub view Editor() {
  if @start is some(start) { <Form start={start} on.close={@start = none}/> }
}

type Check = waiting | refused(Text) | passed(Pattern, Forecast)

// Matching waits for a pause in the typing.
const pause = 60ms

view Form(start: Start, on.close) {
  var text = start.text
  var check = Check.waiting
  var is_saved = false

  live has_changes = @text != start.text and not @is_saved

  task guard_text {
    run while @has_changes

    await router.ask_before_leaving("Leave without saving this template?")
  }

  // It's done in a worker, which is stopped by the next key.
  task check_text {
    run while not @is_saved
    restart on @text, workspace.replies, workspace.mine

    @check = :waiting
    await sleep(pause)
    @check = await checked(@text, start.basis)
  }

  action save() {
    skip if running

    :passed(pattern, _) = copy @check else return Window.focus("template-text")
    is_outdated =
      saved_own(start.basis.id) is some(now) and now.pattern != start.basis.saved?.pattern
    if is_outdated and not await may_replace() { return }

    @is_saved = true
    results.open_own(workspace.save_own(start.basis, pattern))
    await until workspace.is_current
    await on.close()
  }

  action escape() {
    skip if running

    if not @has_changes or await may_discard() { await on.close() }
  }

  <dialog.AlertDialog class="wide-dialog" aria-label="Template editor" on.close={escape()}>
    <h2>
      if start.basis.title.is_empty() { "A new template" } else { "Edit “{start.basis.title}”" }
    </h2>
    <form on.submit={save()}>
      <div class="halves">
        <div class="writing">
          <label for="template-text">"Text of the template"</label>
          <textarea
            id="template-text"
            aria-describedby="template-hint"
            autofocus
            spellcheck="false"
            readonly={@is_saved}
            value={edit @text}
          ></textarea>
          <Hint signs={Signs.read_from(@text).0}/>
        </div>
        <section aria-label="What saving would do"><Outlook check={@check}/></section>
      </div>
      <footer>
        <button class="primary" aria-busy={@is_saved} disabled={@check is :waiting}>"Save"</button>
        <button type="button" disabled={@is_saved} on.click={on.close()}>"Cancel"</button>
      </footer>
    </form>
  </dialog.AlertDialog>
}

fn checked(text: Str, basis: Basis) -> Check {
  pattern = parsing.parse(text) catch bad { return :refused(bad.reason) }
  (mine, replies) = (workspace.mine, workspace.replies)
  match await worker.run(() => shares.forecast(mine, basis, pattern, replies)) {
    some(some(forecast)) => :passed(pattern, forecast)
    some(none) => :refused(
      "This text is too slow to match. Put more fixed text between its fields, or repeat fewer tags."
    )
    none => :refused("The check couldn't be started. Copy your text, and reload the page.")
  }
}

fn may_replace() -> Bool {
  await dialog.confirm(
    "Replace the other tab's wording?",
    detail: "Another tab has changed this template since you began.",
    accept: "Replace it",
    decline: "Go back",
    is_destructive: true,
  )
}

fn may_discard() -> Bool {
  await dialog.confirm(
    "Discard your changes?",
    accept: "Discard them",
    decline: "Go back",
    is_destructive: true,
  )
}

view Hint(signs: Signs) {
  <small id="template-hint" class="muted">
    if signs != Signs {} { "The first line lets the text have braces of its own. " }
    "Write " <code>{signs.around("item")}</code> " for a field, and put "
    <code>"{signs.around("#name")}…{signs.around("/name")}"</code>
    " round a paragraph to make it optional."
  </small>
}

view Outlook(check: Check) {
  <p class="forecast" role="status">
    match check {
      :waiting => <span class="muted">"Trying it on the replies…"</span>
      :refused(_) => "This can't be saved."
      :passed(
        _, forecast,
      ) => "It would keep {forecast.kept}, gain {forecast.gained} and lose {forecast.lost.size}."
    }
  </p>
  match check {
    :waiting => {}
    :refused(reason) => <p class="alert danger" role="alert">{reason}</p>
    :passed(_, forecast) => if not forecast.lost.is_empty() { <Losses replies={forecast.lost}/> }
  }
}

view Losses(replies: [Size]) {
  var limit = batch_size

  <div class="losses" role="group" aria-label="The replies that it would lose" tabindex="0">
    for reply in replies.first_items(@limit) {
      <h3>"It would lose reply {reply + 1}"</h3>
      <div class="letter"><p>{workspace.replies.get(reply) else ""}</p></div>
    }
    <ShowMore limit={edit @limit} total={replies.size}/>
  </div>
}
