// Two tabs at work on the same claims. Those whose saves fail are in store.tests.
import test_tabs { BrowserTab, css, open_tab, wait }
import ../views/helpers { listed, open_example }

with test_tabs

test "two tabs keep each other's changes" {
  (first, second) = (open_tab("/"), open_tab("/"))
  first.type("Garage", "Auto Lenz")
  second.type(css("#field-minutes-1"), "130")
  expect second.value("Garage") == "Auto Lenz" and first.value(css("#field-minutes-1")) == "130"

  second.click("New claim")
  first.type("Registration", "K-AA 1")
  expect listed(second, [:plate]) == ["No registration", "K-AA 1"]
  second.click("Delete K-AA 1")
  expect first.is_visible("No claim is open")
}

test "a new claim in each of two tabs makes two claims" {
  (first, second) = (open_tab("/"), open_tab("/"))
  first.click("New claim")
  second.click("New claim")
  first.type("Registration", "K-AA 1")
  second.type("Registration", "M-BB 2")
  expect first.value("Registration") == "K-AA 1"
  expect listed(first, [:plate]) == ["M-BB 2", "K-AA 1", "K-MS 2041"]
}

fn start(tab: BrowserTab, label: Str) {
  if label == "New claim" { tab.click(label) } else { open_example(tab, label) }
}

// The page opens on the first of these examples, so that one is saved before either tab starts it.
const starters = ["New claim", "Two repairs that share work", "A successor that doesn't fit"]

test "whatever two tabs start, each has a claim of its own" {
  set_time_limit(120s)
  (first, second) = (open_tab("/"), open_tab("/"))
  var entered = List<Text>()
  for one in starters {
    for other in starters {
      start(first, one)
      start(second, other)
      start(first, one)
      for tab in [first, second] {
        plate = "X {entered.size}"
        tab.type("Registration", plate)
        entered.push(plate)
      }
    }
  }

  // With the claims that were left unchanged, there are more than fit on one page of the list.
  first.click("All claims")
  first.type(css(".claims input[type=search]"), "X")
  wait(1s)
  expect listed(first, [:plate]).filter(plate => plate.starts_with("X")).sorted()
    == entered.sorted()
}
