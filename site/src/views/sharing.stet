// Gets results out of the page, by the clipboard or as files.
import icons { Icon }
import widgets/menus
import widgets/toasts
import ../exports
import ../naming/names { Named }
import ../naming/suggestions
import ../rules/sorting { Sorting }
import ../workspace

pub action copy_text(text: Text, what: Text) {
  restart if running

  if await Clipboard.write(text) {
    toasts.show("The {what} is on the clipboard.", kind: :success)
  } else {
    toasts.show("This browser wouldn't copy the {what}.", kind: :error)
  }
}

fn download(name: Str, content_type: Str, text: Str) {
  Files.download(Files.from_bytes(name, content_type, text))
}

// The `children` are more buttons, which come first.
pub view TemplateButtons(named: Named, children: view()) {
  var apostrophes = 0

  fn download_values() {
    name = suggestions.as_tag("{named.title} values")
    download("{name}.csv", "text/csv", exports.values_csv(named))
    @apostrophes = exports.apostrophe_count(named)
  }

  <div class="row">
    children()
    <button disabled={not workspace.is_current} on.click={download_values()}>
      <Icon name={icons.sheet}/>"Download values"
    </button>
    <button class="primary" on.click={copy_text(exports.mustache(named), "template")}>
      <Icon name={icons.clipboard_copy}/>"Copy template"
    </button>
  </div>

  // It isn't a toast, which could go while the browser asks where to save the file.
  if @apostrophes > 0 {
    <p class="alert warning" role="alert">
      "In that download, {@apostrophes.with_noun("value", "values")} got an apostrophe, which stops "
      "a spreadsheet from running a formula. A mail merge would send it too. The JSON export is exact."
    </p>
  }
}

pub view ExportMenu(sorting: Sorting) {
  <menus.Menu class="ghost">
    view label() { <Icon name={icons.download}/> "Export" }
    <menus.MenuItem
      disabled={sorting.templates.is_empty()}
      on.click={download("templates.txt", "text/plain", exports.all_templates(workspace.templates))}
    >
      "All templates, as text"
    </menus.MenuItem>
    <menus.MenuItem
      disabled={sorting.leftovers.is_empty()}
      on.click={download("leftovers.txt", "text/plain", exports.leftovers_text(sorting))}
    >
      "The leftovers, as text"
    </menus.MenuItem>
    <menus.MenuItem
      disabled={not workspace.is_current}
      on.click={download(
        "templates.json",
        "application/json",
        exports.everything_json(workspace.templates, sorting),
      )}
    >
      "Everything, as JSON"
    </menus.MenuItem>
  </menus.Menu>
}
