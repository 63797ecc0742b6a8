// A list of formulas, which starts out short, and breaks between them and not inside one.
import ../research/changes { most_listed }

pub view Formulas(items: [Text]) {
  var shows_all = false
  live shown_count = if @shows_all { items.size } else { min(items.size, most_listed) }

  for index, item in items[..@shown_count] key index {
    if index > 0 { " " }
    <span style.display="inline-block">
      {item}
      if index + 1 < @shown_count { "," }
    </span>
  }
  if @shown_count < items.size {
    " and "
    <button type="button" class="link" on.click={@shows_all = true}>
      "{items.size - @shown_count} more"
    </button>
  }
}
