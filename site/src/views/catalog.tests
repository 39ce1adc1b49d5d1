import test_tabs { css, open_tab, wait }
import ./helpers { cells_not_found, table_rows }

with test_tabs

test "the catalog marks just the parts that fit the open claim's car" {
  tab = open_tab("/")
  tab.click("Catalog")
  expect tab.count(css(".catalog tbody tr")) == 22
  expect tab.texts(css(".catalog tr:has(.success) > :first-child")) == [
    "WP-2041", "WP-2186", "TH-3105", "TH-3220", "TB-5010", "TB-5090", "DB-6340", "AL-7400",
    "RA-8200",
  ]
}

test "a search for a number finds the part and the one that it replaced" {
  tab = open_tab("/")
  tab.click("New claim")
  tab.click("Catalog")
  expect tab.is_visible("Enter a car on the claim form to see which parts fit it.")
  tab.type(css(".catalog input[type=search]"), "TH-3220")
  wait(1s)
  expect table_rows(tab, ".catalog") == [
    "TH-3105 | Thermostat Insert only | TH-3220 | D20: Jan 2013 – Dec 2019 K22: Jan 2014 – Dec 2019 | 24 months or 60,000 km | €31.20",
    "TH-3220 | Thermostat With its housing |  | D20: Jan 2013 – Dec 2025 K22: Jan 2018 – Dec 2025 | 24 months or 60,000 km | €38.90",
  ]
}

// Whether a part fits isn't searched, and has a filter. That column goes when there's no car.
test "a part is found by whatever its row shows" {
  tab = open_tab("/")
  tab.click("New claim")
  tab.click("Catalog")
  expect cells_not_found(tab, ".catalog") == []
}
