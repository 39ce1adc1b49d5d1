import test_tabs { BrowserTab, css }

// The rows of the table that `selector` finds, each with bars between its cells.
pub fn table_rows(tab: BrowserTab, selector: Str) -> List<Text> {
  width = tab.count(css("{selector} thead th"))
  tab.texts(css("{selector} tbody :is(td, th)")).chunks(width).map(cells => cells.join(" | "))
}
