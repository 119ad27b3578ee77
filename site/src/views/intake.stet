// The first screen, where the pile is pasted.
import icons { Icon }
import router
import uploads
import widgets/dialog
import ../draft { Draft, OpenedFile, Source }
import ../pile { Divider, Pile }
import ../sample
import ../workspace
import ./notices { Notices }
import ./sheet_choices { SheetChoices }
import ./shortening { Room, shortened }

// Every reply is compared with every other, so time and memory grow with the square of this.
const most_replies = 3000

// After `on.begin` there's work here that's saved nowhere, so the screen has to stay until
// `on.done`.
pub view Intake(on.begin, on.done) {
  var original = workspace.pile
  var draft = Draft(workspace.pile)
  var unreadable = List<Text>()

  live text = @draft.pile.text
  live guess = pile.guess_divider(@text)
  live reading = pile.read(@text, @draft.pile.divider else @guess, layout: @draft.pile.layout)
  live replies = @reading.replies
  live source = Source { name: @draft.file_name, omissions: @reading.omissions }
  live has_pile = not workspace.replies.is_empty()

  task guard_draft {
    run while @text != @original.text or @draft.pile.layout != @original.layout

    on.begin()
    await router.ask_before_leaving("Leave without sorting these replies?")
  }

  action use(chosen: Pile) {
    skip if running

    if @has_pile and workspace.pile != @original and not await may_replace_pile() { return }
    workspace.use_pile(chosen)
    await on.done()
  }

  action open_files(files: List<File>) {
    queue if running

    @unreadable = []
    var readable = List<OpenedFile>()
    for file in files {
      match await Files.read_text(file) {
        some(contents) => readable.push(OpenedFile { name: Files.name(file), text: contents })
        none => @unreadable.push(Files.name(file))
      }
    }

    @draft.add_files(readable)
  }

  <main class="intake">
    <section class="pitch">
      <h1>"Your team has already written its templates."</h1>
      <p>
        "They're hiding in years of copied and tweaked replies. Paste a few hundred, and get back "
        "the fixed text, the fields and the optional paragraphs."
      </p>
      <Illustration/>
    </section>
    <form class="card" on.submit={use(@draft.pile)}>
      <uploads.DropZone on.files={open_files(value)}>
        <label>
          "Replies"
          <textarea
            placeholder="Hi Ann,\n\nYour Iron Axe is back in your bag.\n\n---\n\nHi Bo,\n\nYour Moon Ring is back in your bag."
            spellcheck="false"
            value={@text}
            on.input={@draft.set_text(value)}
          ></textarea>
        </label>
      </uploads.DropZone>
      if not @unreadable.is_empty() {
        <p class="alert danger" role="alert">
          "Couldn't read {@unreadable.join(", ")}. Save replies as plain text or CSV, in UTF-8."
        </p>
      }
      <label>
        "What divides one reply from the next"
        <select value={@draft.pile.divider} on.change={@draft.set_divider(value)}>
          <option value="">
            if @text.is_blank() { "Work it out" } else { "Best guess: {@guess.label}" }
          </option>
          for choice in Divider.all { <option value={choice.name}>{choice.label}</option> }
        </select>
      </label>
      for at, file in @draft.joined key at {
        <SheetChoices
          name={if file.name.is_empty() { "Pasted text" } else { file.name }}
          layout={file.pile.layout}
          reading={file.pile.reading()}
          on.choose={@draft.choose_for(at, value)}
        />
      }
      if @draft.joined.is_empty() and not @text.is_blank() {
        <SheetChoices
          layout={@draft.pile.layout}
          reading={@reading}
          on.choose={@draft.choose(value)}
        />
      }
      <Tally replies={@replies}/>
      <Notices sources={@draft.sources() + [@source]}/>
      <div class="row">
        <button class="primary" disabled={not 2 <= @replies.size <= most_replies}>
          "Find the templates"
        </button>
        <uploads.FileButton accept=".txt,.csv,.tsv,.md,text/*" on.files={open_files(value)}>
          <Icon name={icons.folder_open}/>"Open files"
        </uploads.FileButton>
        if @has_pile {
          <button type="button" on.click={on.done()}>"Cancel"</button>
        } else if @text.is_blank() {
          <button type="button" on.click={use(sample.pile())}>
            <Icon name={icons.sparkles}/>"Try a sample pile"
          </button>
        }
      </div>
    </form>
  </main>
}

fn may_replace_pile() -> Bool {
  await dialog.confirm(
    "Replace the other tab's pile?",
    detail: "Another tab has changed the pile since you began. Its changes aren't among these replies.",
    accept: "Replace it",
    decline: "Go back",
    is_destructive: true,
  )
}

// Both ends are kept, since those show whether the cuts are in the right places.
const room_for_reply = Room { most: 12, at_start: 6, at_end: 5 }

// Shows how the text has been cut, so that a wrong divider is noticed before it's used.
view Tally(replies: [Text]) {
  <p class="tally" role="status">
    match replies {
      [] => "Nothing that you paste leaves this browser."
      [_] => <span class="warning">
        "That's only one reply. Add more, or choose another divider."
      </span>
      [first, ..] => {
        if replies.size > most_replies {
          <span class="danger">
            "That's {replies.size.with_commas()} replies, and the most is {most_replies.with_commas()}."
          </span>
        } else {
          <strong>"{replies.size.with_commas()} replies."</strong>
          " The first is "
          <q>{shortened(first, room_for_reply)}</q>
        }
      }
    }
  </p>
}

view Illustration() {
  <figure aria-label="Three replies, and the template that they share">
    for (player, item) in [
      ("Priya", "Moonwell Ring"), ("Lars", "Wyvern Saddle"), ("Wen", "Ashen Shield"),
    ]
        key player {
      <p class="slip">
        "Hi "
        <mark class="tone-0">{player}</mark>
        ", your "
        <mark class="tone-1">{item}</mark>
        " is back."
      </p>
    }
    <Icon name={icons.arrow_down}/>
    <p class="slip recovered">
      "Hi "
      <span class="tag tone-0">"player"</span>
      ", your "
      <span class="tag tone-1">"item"</span>
      " is back."
    </p>
  </figure>
}
