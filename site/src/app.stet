import icons { Icon }
import widgets/dialog
import widgets/toasts
import widgets/tooltips
import ./saving
import ./views/editor { Editor }
import ./views/intake { Intake }
import ./views/results { Results }
import ./views/sharing { ExportMenu }
import ./views/unsaved { UnsavedWarning }
import ./workspace

var is_editing_pile = false

live shows_results = not workspace.replies.is_empty() and not @is_editing_pile

action start_over() {
  skip if running

  detail = "This removes the replies from this browser, along with your own templates and the names that you've given."
  if await dialog.confirm(
    "Start over?",
    detail: detail,
    accept: "Remove them",
    is_destructive: true,
  ) {
    workspace.start_over()
  }
}

view Page() {
  <div class="desk">
    <header class="masthead">
      <span class="wordmark"><Icon name={icons.mails}/>"Mail Merge in Reverse"</span>
      if @shows_results {
        <div class="row">
          <button class="ghost" on.click={start_over()}>
            <Icon name={icons.file_x}/>"Start over"
          </button>
          <button class="ghost" on.click={@is_editing_pile = true}>
            <Icon name={icons.pencil}/>"Edit the pile"
          </button>
          if workspace.findings is some(findings) { <ExportMenu sorting={findings.sorting}/> }
        </div>
      }
    </header>
    if saving.has_unsaved_work { <UnsavedWarning/> }
    if @shows_results {
      <Results/>
    } else {
      <Intake on.begin={@is_editing_pile = true} on.done={@is_editing_pile = false}/>
    }
    <Editor/>
    <dialog.ConfirmDialog/>
    <toasts.ToastList/>
    <tooltips.Tooltips/>
  </div>
}
