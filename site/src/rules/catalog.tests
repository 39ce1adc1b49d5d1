test "a part number is found however it's spaced or capitalized" {
  expect find_part(each("WP-2041", "wp2041", " Wp 2041 ", "WP.20.41", "WP–2041")) == :wp2041
  expect find_part(each("WP/2041", "WP\u{a0}2041", "WP-2041\t")) == :wp2041
  expect find_part(each("", "WP-204", "WP-20411", "2041", "WP-2041ä")) is none
}

test "each part is found by its own number" {
  part = each(Part.all)
  expect find_part(part.number) == part
}

test "a search goes by number or by kind" {
  expect search("wp 2") == [:wp2041, :wp2186, :wp2310]
  expect search("thermo") == [:th1510, :th3105, :th3220]
  expect search("").size == Part.all.size
  expect search("wiper").is_empty()
}

// The page shows one span of build months for a part and an engine.
test "each part is listed, and at most once for an engine" {
  part = each(Part.all)
  engine = each(Engine.all)
  expect listings.any(line => line.part == part)
  expect listings.count(line => line.part == part and line.engine == engine) <= 1
}

// The rules take the catalog as given, so no proof would notice a slip in it. The next tests hold a
// second copy, and a real change to the catalog has to be made in both.
test "each kind of part has the warranty that the distributor gives" {
  expect Kind.all.map(kind => "{kind.label}: {kind.months} months, {kind.km} km") == [
    "Water pump: 24 months, 60000 km",
    "Thermostat: 24 months, 60000 km",
    "Timing belt kit: 36 months, 90000 km",
    "Drive belt kit: 12 months, 30000 km",
    "Alternator: 24 months, 80000 km",
    "Radiator: 36 months, 100000 km",
  ]
}

test "each part has the kind, the price and the successor that the distributor gives" {
  rows = Part.all.map(
    part => "{part.number} {part.kind.name} {part.price} {successor(part)?.number else "-"}"
  )
  expect rows == [
    "WP-1120 water_pump 54.90 WP-1275",
    "WP-1275 water_pump 61.50 -",
    "WP-1290 water_pump 66.20 -",
    "WP-2041 water_pump 72.40 WP-2186",
    "WP-2186 water_pump 84.60 WP-2310",
    "WP-2310 water_pump 118.00 -",
    "WP-4400 water_pump 96.80 WP-4415",
    "WP-4415 water_pump 99.30 -",
    "TH-1510 thermostat 24.70 -",
    "TH-3105 thermostat 31.20 TH-3220",
    "TH-3220 thermostat 38.90 -",
    "TB-1600 timing_belt 89.00 -",
    "TB-5010 timing_belt 112.50 TB-5090",
    "TB-5090 timing_belt 126.40 -",
    "DB-6120 drive_belt 34.10 -",
    "DB-6340 drive_belt 42.80 -",
    "AL-7014 alternator 189.00 AL-7150",
    "AL-7150 alternator 214.00 -",
    "AL-7400 alternator 268.00 -",
    "RA-8030 radiator 109.00 -",
    "RA-8200 radiator 142.00 RA-8260",
    "RA-8260 radiator 156.50 -",
  ]
}

fn listed_for(part: Part) -> Text {
  spans = listings
    .filter(line => line.part == part)
    .map(line => "{line.engine.code} {line.first} to {line.last}")
  "{part.number}: {spans.join(", ")}"
}

test "each part is listed for the engines and the build months that the distributor gives" {
  expect Part.all.map(listed_for) == [
    "WP-1120: B14 2012-01 to 2019-12, B16 2012-01 to 2019-12",
    "WP-1275: B14 2012-01 to 2025-12",
    "WP-1290: B16 2012-01 to 2025-12",
    "WP-2041: D20 2013-01 to 2018-06",
    "WP-2186: D20 2013-01 to 2021-12",
    "WP-2310: D20 2017-09 to 2025-12",
    "WP-4400: K22 2014-01 to 2022-03",
    "WP-4415: K22 2014-01 to 2025-12",
    "TH-1510: B14 2012-01 to 2025-12, B16 2012-01 to 2025-12",
    "TH-3105: D20 2013-01 to 2019-12, K22 2014-01 to 2019-12",
    "TH-3220: D20 2013-01 to 2025-12, K22 2018-01 to 2025-12",
    "TB-1600: B14 2012-01 to 2025-12, B16 2012-01 to 2025-12",
    "TB-5010: D20 2013-01 to 2018-06",
    "TB-5090: D20 2013-01 to 2025-12",
    "DB-6120: B14 2012-01 to 2025-12, B16 2012-01 to 2025-12",
    "DB-6340: D20 2013-01 to 2025-12, K22 2014-01 to 2025-12",
    "AL-7014: B14 2012-01 to 2020-06, B16 2012-01 to 2020-06",
    "AL-7150: B14 2015-03 to 2025-12, B16 2015-03 to 2025-12",
    "AL-7400: D20 2013-01 to 2025-12, K22 2014-01 to 2025-12",
    "RA-8030: B14 2012-01 to 2025-12, B16 2012-01 to 2025-12",
    "RA-8200: D20 2013-01 to 2020-08, K22 2014-01 to 2020-08",
    "RA-8260: D20 2019-01 to 2025-12, K22 2019-01 to 2025-12",
  ]
}
