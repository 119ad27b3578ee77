// The second screen: what was found, with one template or the leftovers open.
import ../draft { Source }
import ../naming/names { Named }
import ../rules/sorting { Sorting }
import ../workspace
import ./leftovers_page { LeftoversPage }
import ./letter { tone }
import ./notices { Notices }
import ./sliders { Sliders }
import ./template_page { TemplatePage }

// A template is remembered by its replies, so that it stays open while the sliders reshape it.
// One of the lead's own has an id, and is remembered by that for as long as it's there.
type Selection = template(Set<Size>, own_id: Int?) | leftovers

var selection = Selection.template(Set(), none)

// It's none while the leftovers are open.
live open_index = match @selection {
  :template(replies, id) => workspace.templates.find_max_by(named => {
    (
      id is not none and named.own_id() == id,
      named.template.replies.count(reply => replies.has(reply)),
    )
  })
  :leftovers => none
}

// A new pile has other replies, so it starts at its largest template.
task forget_selection {
  restart on workspace.replies

  @selection = :template(Set(), none)
}

pub fn open(named: Named) {
  @selection = :template(Set.of(named.template.replies), named.own_id())
}

pub fn open_own(id: Int) {
  @selection = :template(if @selection is :template(replies, _) { replies } else { Set() }, id)
}

pub view Results() {
  <main class="results">
    if workspace.has_no_worker {
      <p class="alert danger">"The sorting couldn't be started. Reload the page to try again."</p>
    } else if workspace.findings is some(findings) {
      <Sliders/>
      <Overview sorting={findings.sorting}/>
      <div class="workbench">
        <Contents leftovers={findings.sorting.leftovers.size}/>
        if @open_index is some(index) and workspace.templates.get(index) is some(named) {
          <TemplatePage named={named} key={key_of(named)}/>
        } else {
          <LeftoversPage findings={findings}/>
        }
      </div>
    } else {
      <p class="empty" role="status">
        <span class="spinner"></span>
        "Comparing {workspace.replies.size.with_noun("reply", "replies")}…"
      </p>
    }
  </main>
}

fn key_of(named: Named) -> Text {
  if named.own_id() is some(id) { "own {id}" } else { "found {named.template.replies[0]}" }
}

// The strip has a tick for each reply, in the color of its template. It only repeats the list, so
// it's left to the mouse.
view Overview(sorting: Sorting) {
  leftovers = sorting.leftovers.size

  <h1 aria-live="polite">
    "{sorting.replies.size.with_noun("reply", "replies")}: "
    "{sorting.templates.size.with_noun("template", "templates")} and "
    "{leftovers.with_noun("leftover", "leftovers")}"
  </h1>
  <Notices sources={[Source { name: "", omissions: workspace.reading.omissions }]}/>
  for index, named in workspace.templates key index {
    if named.origin is :own(_, unchecked) and unchecked > 0 {
      <p class="alert warning" role="alert">
        "“{named.title}” was too slow to match with {unchecked.with_noun("reply", "replies")}, so it "
        "may lack some that fit. Put more fixed text between its fields, or repeat fewer tags."
      </p>
    }
  }
  <div class="strip" aria-hidden="true">
    for index, named in workspace.templates key index {
      <div
        class="ticks tone-{tone(index)}"
        class.open={@open_index == index}
        style.--count={named.template.replies.size}
        role="presentation"
        on.click={open(named)}
      ></div>
    }
    if leftovers > 0 {
      <div
        class="ticks loose"
        class.open={@open_index is none}
        style.--count={leftovers}
        role="presentation"
        on.click={@selection = :leftovers}
      ></div>
    }
  </div>
}

view Contents(leftovers: Int) {
  <nav aria-label="Templates">
    for index, named in workspace.templates key index {
      <button
        class="plain tone-{tone(index)}"
        aria-current={@open_index == index}
        on.click={open(named)}
      >
        <span>
          <span class="title">{named.title}</span>
          if named.own_id() is not none { " " <span class="badge primary">"Mine"</span> }
        </span>
        <span class="count">{named.template.replies.size}</span>
      </button>
    }
    <button
      class="plain loose"
      aria-current={@open_index is none}
      on.click={@selection = :leftovers}
    >
      <span class="title">"Leftovers"</span>
      <span class="count">{leftovers}</span>
    </button>
  </nav>
}
