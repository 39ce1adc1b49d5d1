import test_tabs { BrowserTab, css, open_tab }
import ./helpers { open_example }

with test_tabs

fn number(tab: BrowserTab, shape: Str, name: Str) -> F64 {
  text = tab.attribute(css("#repair-1 figure {shape}"), name) else panic("no such attribute")
  text.to_float() else panic("not a number")
}

// Where the failure is drawn, in percent of the box's width and height.
fn dot(tab: BrowserTab) -> (F64, F64) {
  across = (number(tab, "circle", "cx") - number(tab, "rect", "x")) / number(tab, "rect", "width")
  down = (number(tab, "circle", "cy") - number(tab, "rect", "y")) / number(tab, "rect", "height")
  ((100.0 * across).round(), (100.0 - 100.0 * down).round())
}

fn fail_at(tab: BrowserTab, date: Str, km: Str) -> List<Text> {
  tab.type(css("#field-failed_on-1"), date)
  tab.type(css("#field-failed_km-1"), km)
  tab.texts(css("#repair-1 figcaption"))
}

test "the chart gives both limits, and puts the failure between them" {
  tab = open_tab("/")
  tab.click("Remove repair 2")
  expect tab.texts(css("#repair-1 figure text"))
    == ["118,400 km", "178,400 km", "17 Jun 2025", "17 Jun 2027", "Failed"]
  expect tab.texts(css("#repair-1 .terms"))
    == ["Covered for 24 months or 60,000 km, whichever comes first"]
  expect tab.texts(css("#repair-1 figcaption"))
    == ["Within cover, with 206 days and 25,500 km to spare."]
  _ = fail_at(tab, "2026-06-17", "133400")
  expect dot(tab) == (50.0, 25.0)
}

test "the chart says which limit ran out" {
  tab = open_tab("/")
  tab.click("Remove repair 2")
  tab.type(css("#field-fitted_on-1"), "2024-06-17")
  expect fail_at(tab, "2026-06-17", "178400") == ["Within cover, with 0 days and 0 km to spare."]
  expect fail_at(tab, "2026-06-18", "120000") == ["Time ran out first, 1 day before the failure."]
  expect fail_at(tab, "2026-06-20", "178900") == ["Past both limits, by 3 days and 500 km."]
  expect fail_at(tab, "2025-06-17", "900000")
    == ["Distance ran out first, 721,600 km before the failure."]
  expect dot(tab) == (50.0, 130.0)
}

test "there's no chart for a failure that comes before the fitting" {
  tab = open_tab("/")
  expect fail_at(tab, "2025-06-16", "152900").is_empty()
  expect tab.texts(css(".mistake")) == ["That's before the part was fitted."]
}

test "each chart goes by its own part's limits, and only a covered failure is drawn as covered" {
  tab = open_tab("/")
  open_example(tab, "Out of kilometers, with time to spare")
  expect tab.texts(css("figcaption")) == [
    "Distance ran out first, 7,300 km before the failure.",
    "Within cover, with 671 days and 32,700 km to spare.",
  ]
  expect tab.count(css("#repair-1 .covered")) == 0 and tab.count(css("#repair-2 .covered")) == 1

  tab.type(css("#field-fitted_on-2"), "2023-11-30")
  expect tab.count(css(".covered")) == 0
}

test "there's no verdict beside a marked mileage, and the other repairs keep theirs" {
  tab = open_tab("/")
  open_example(tab, "Three repairs, and one a day too late")
  (field, lower, higher) =
    each(("fitted_km", "94,500", "97,500"), ("failed_km", "116,000", "119,000"))
  tab.type(css("#field-{field}-2"), lower)
  tab.type(css("#field-{field}-3"), higher)
  advice = "Correct the marked mileage to see where its cover ends."
  expect tab.texts(css(".no-chart")) == [advice, advice]
  expect tab.count(css("figure")) == 1 and tab.count(css("#repair-1 figure")) == 1

  tab.type(css("#field-{field}-3"), lower)
  expect tab.count(css("figure")) == 3
}
