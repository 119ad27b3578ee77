// Says what was left out of each sheet.
import ../draft { Source }

pub view Notices(sources: [Source]) {
  <ul class="notices" aria-live="polite">
    for at, source in sources key at {
      name = if source.name.is_empty() { Text("") } else { "{source.name}: " }
      omissions = source.omissions
      if omissions.heading is some(heading) {
        <li>
          {name}
          if heading.is_empty() { "An empty heading" } else { "The heading “{heading}”" }
          " was left out."
        </li>
      }
      if omissions.long_rows > 0 {
        <li class="warning">
          "{name}A reply may be cut short or missing in "
          "{omissions.long_rows.with_noun("row", "rows")} with more cells than the heading."
        </li>
      }
      if omissions.unreadable_line is some(line) {
        <li class="warning">
          "{name}No replies were taken. Check the quotation marks and line ending on line {line}."
        </li>
      }
    }
  </ul>
}
