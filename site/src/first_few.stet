// Draws a `list` of the first few items, and a button that shows the rest.
pub view FirstFew<T>(items: [T], at_first: Int, list: view([T])) {
  var shows_all = false
  live shown = if @shows_all { items.size } else { min(items.size, at_first) }

  list(items[..@shown])
  if @shown < items.size {
    <button type="button" class="link" on.click={@shows_all = true}>"Show all {items.size}"</button>
  }
}
