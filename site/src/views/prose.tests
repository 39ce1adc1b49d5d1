import test_tabs { BrowserTab, css, open_tab }

fn numbers_in(tab: BrowserTab, selector: Str) -> List<Text> {
  tab.texts(css("{selector} .unbroken"))
}

test "no part number breaks across lines, at any width" with test_tabs {
  tab = open_tab("/")
  tab.type(css("#field-new_part-1"), "WP-2310")
  expect numbers_in(tab, "#repair-1 .advice") == ["WP-2310", "WP-2186"]
  expect numbers_in(tab, each(".refusal", "#summary")) == ["WP-2310", "WP-2041"]

  tab.click("Statement")
  expect numbers_in(tab, ".repairs") == ["WP-2041", "WP-2310", "TH-3105", "TH-3220"]
  expect numbers_in(tab, ".amounts") == ["WP-2310", "TH-3220"]
  for width in [320, 350, 380, 410, 440, 1280] {
    tab.resize(width, 800)
    expect tab.bounding_boxes(css(".unbroken")).all(box => box.height < 25.0)
  }
}
