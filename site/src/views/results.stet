// The second screen, with what was found.
import ../workspace

pub view Results() {
  <main class="results">
    if workspace.has_failed {
      <p class="alert danger">"The sorting couldn't be started. Reload the page to try again."</p>
    } else if workspace.findings is some(findings) {
      <h1>
        "{findings.sorting.replies.size.with_noun("reply", "replies")}: "
        "{workspace.templates.size.with_noun("template", "templates")} and "
        "{findings.sorting.leftovers.size.with_noun("leftover", "leftovers")}"
      </h1>
    } else {
      <p class="empty" role="status">
        <span class="spinner"></span>
        "Comparing {workspace.replies.size.with_noun("reply", "replies")}…"
      </p>
    }
  </main>
}
