import test_tabs { BrowserTab, css, wait }

// The rows of the table that `selector` finds, each with bars between its cells.
pub fn table_rows(tab: BrowserTab, selector: Str) -> List<Text> {
  width = tab.count(css("{selector} thead th"))
  tab.texts(css("{selector} tbody :is(td, th)")).chunks(width).map(cells => cells.join(" | "))
}

// The cells of a table's first row whose text, if it's searched for, doesn't find that row.
pub fn cells_not_found(tab: BrowserTab, selector: Str) -> List<Text> {
  row = table_rows(tab, selector)[0]
  var missed = List<Text>()
  for cell in tab.texts(css("{selector} tbody tr:first-child > *")) {
    tab.type(css("{selector} input[type=search]"), cell)
    wait(1s)
    if not table_rows(tab, selector).has(row) { missed.push(cell) }
  }

  missed
}
