// A cell of the table of values that can be corrected.
import browser
import page
import widgets/floating
import ../mine/corrections { Correction, Refusal }
import ../workspace

// `reply` is a place in the pile.
pub view ValueCell(template_id: Int, reply: Int, tag: Str, value: Str) {
  var id = page.uuid()
  var is_open = false
  var typed = ""
  var refusal: Refusal? = none

  fn open() {
    (@is_open, @typed, @refusal) = (true, Text(value.trim()), none)
  }

  fn close() {
    @is_open = false
    Window.focus("cell-{@id}")
  }

  fn correct() {
    workspace.correct(Correction {
      id: template_id,
      reply: workspace.replies[reply],
      tag,
      typed: @typed,
    }) catch why {
      @refusal = why
      return
    }

    close()
  }

  <button
    id="cell-{@id}"
    class="plain"
    aria-label="Correct {tag} of reply {reply + 1}: {if value.is_blank() { "empty" } else { value }}"
    on.click={open()}
  >
    "{value}"
  </button>
  if @is_open {
    <form on.submit={correct()}>
      <input
        aria-label="New {tag} of reply {reply + 1}"
        aria-invalid={@refusal is not none}
        autofocus
        autocomplete="off"
        autocapitalize="off"
        spellcheck="false"
        value={edit @typed}
        on.mount={element.select()}
        on.input={@refusal = none}
        on.keydown.escape={close()}
        on.blur={@is_open = false}
      />
      if @refusal is some(refusal) {
        <floating.Panel id="refusal-{@id}" anchor={floating.element_before("refusal-{@id}")}>
          <p class="danger" role="alert">{reason_for(refusal)}</p>
        </floating.Panel>
      }
    </form>
  }
}

fn reason_for(refusal: Refusal) -> Text {
  match refusal {
    :no_fit => "With that value, the template can't reproduce this reply. Use the reply's own "
      + "words, as they're written. To change those, edit the pile."
    :too_slow =>
      "That value is too slow to try. Put more fixed text between the template's fields, "
        + "or repeat fewer tags."
    :won_by(title) => "That value would leave a paragraph out, and the reply would go to “{title}”."
    :outdated => "This row has just changed. Press Escape, and look at it again."
  }
}
