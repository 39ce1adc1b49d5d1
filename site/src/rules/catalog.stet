// The distributor's parts: what each costs, what replaced it, and which cars it's listed for.
import time { YearMonth }
import ./cars { Engine }
import ./chars { keep_chars }

pub type Euros = Decimal(2)

// A car has one part of each kind. Its warranty runs for `months` or `km` from the day it's fitted.
pub table Kind | label: Str        | months: Int | km: Int {
  water_pump   | "Water pump"      | 24          | 60_000
  thermostat   | "Thermostat"      | 24          | 60_000
  timing_belt  | "Timing belt kit" | 36          | 90_000
  drive_belt   | "Drive belt kit"  | 12          | 30_000
  alternator   | "Alternator"      | 24          | 80_000
  radiator     | "Radiator"        | 36          | 100_000
}

pub table Part | number: Str | kind: Kind   | price: Euros | detail: Str {
  wp1120       | "WP-1120"   | :water_pump  | 54.90        | "Plastic impeller"
  wp1275       | "WP-1275"   | :water_pump  | 61.50        | "Smaller 19-tooth pulley"
  wp1290       | "WP-1290"   | :water_pump  | 66.20        | "Large 23-tooth pulley"
  wp2041       | "WP-2041"   | :water_pump  | 72.40        | "Plastic impeller"
  wp2186       | "WP-2186"   | :water_pump  | 84.60        | "Steel impeller"
  wp2310       | "WP-2310"   | :water_pump  | 118.00       | "Needs the later wiring"
  wp4400       | "WP-4400"   | :water_pump  | 96.80        | "Paper gasket"
  wp4415       | "WP-4415"   | :water_pump  | 99.30        | "Molded seal"
  th1510       | "TH-1510"   | :thermostat  | 24.70        | "Opens at 89 °C"
  th3105       | "TH-3105"   | :thermostat  | 31.20        | "Insert only"
  th3220       | "TH-3220"   | :thermostat  | 38.90        | "With its housing"
  tb1600       | "TB-1600"   | :timing_belt | 89.00        | "Belt and tensioner"
  tb5010       | "TB-5010"   | :timing_belt | 112.50       | "Manual tensioner"
  tb5090       | "TB-5090"   | :timing_belt | 126.40       | "Automatic tensioner"
  db6120       | "DB-6120"   | :drive_belt  | 34.10        | "Five ribs"
  db6340       | "DB-6340"   | :drive_belt  | 42.80        | "Six ribs"
  al7014       | "AL-7014"   | :alternator  | 189.00       | "110 A"
  al7150       | "AL-7150"   | :alternator  | 214.00       | "140 A, two-pin plug"
  al7400       | "AL-7400"   | :alternator  | 268.00       | "180 A"
  ra8030       | "RA-8030"   | :radiator    | 109.00       | "Single row"
  ra8200       | "RA-8200"   | :radiator    | 142.00       | "Clamped hoses"
  ra8260       | "RA-8260"   | :radiator    | 156.50       | "Quick couplings"
}

// The number that took this one's place. It says nothing about which cars the new part fits.
pub table successor(part: Part) -> Part? {
  :wp1120 => :wp1275
  :wp2041 => :wp2186
  :wp2186 => :wp2310
  :wp4400 => :wp4415
  :th3105 => :th3220
  :tb5010 => :tb5090
  :al7014 => :al7150
  :ra8200 => :ra8260
  else    => none
}

// A successor is the same kind of part, and is further down the table, so no chain goes in a
// circle.
claim every part: Part {
  if successor(part) is some(next) { next.kind == part.kind and Int(next) > Int(part) }
}

// A part is listed for cars with this engine that were built in these months, both ends included.
pub data Listing { part: Part, engine: Engine, first: YearMonth, last: YearMonth }

type Month = (time.Year, time.Month)

fn listed(part: Part, engine: Engine, first: Month, last: Month) -> Listing {
  Listing {
    part,
    engine,
    first: YearMonth { year: first.0, month: first.1 },
    last: YearMonth { year: last.0, month: last.1 },
  }
}

pub const listings: List<Listing> = [
  listed(:wp1120, :b14, (2012, 1), (2019, 12)),
  listed(:wp1120, :b16, (2012, 1), (2019, 12)),
  listed(:wp1275, :b14, (2012, 1), (2025, 12)),
  listed(:wp1290, :b16, (2012, 1), (2025, 12)),
  listed(:wp2041, :d20, (2013, 1), (2018, 6)),
  listed(:wp2186, :d20, (2013, 1), (2021, 12)),
  listed(:wp2310, :d20, (2017, 9), (2025, 12)),
  listed(:wp4400, :k22, (2014, 1), (2022, 3)),
  listed(:wp4415, :k22, (2014, 1), (2025, 12)),
  listed(:th1510, :b14, (2012, 1), (2025, 12)),
  listed(:th1510, :b16, (2012, 1), (2025, 12)),
  listed(:th3105, :d20, (2013, 1), (2019, 12)),
  listed(:th3105, :k22, (2014, 1), (2019, 12)),
  listed(:th3220, :d20, (2013, 1), (2025, 12)),
  listed(:th3220, :k22, (2018, 1), (2025, 12)),
  listed(:tb1600, :b14, (2012, 1), (2025, 12)),
  listed(:tb1600, :b16, (2012, 1), (2025, 12)),
  listed(:tb5010, :d20, (2013, 1), (2018, 6)),
  listed(:tb5090, :d20, (2013, 1), (2025, 12)),
  listed(:db6120, :b14, (2012, 1), (2025, 12)),
  listed(:db6120, :b16, (2012, 1), (2025, 12)),
  listed(:db6340, :d20, (2013, 1), (2025, 12)),
  listed(:db6340, :k22, (2014, 1), (2025, 12)),
  listed(:al7014, :b14, (2012, 1), (2020, 6)),
  listed(:al7014, :b16, (2012, 1), (2020, 6)),
  listed(:al7150, :b14, (2015, 3), (2025, 12)),
  listed(:al7150, :b16, (2015, 3), (2025, 12)),
  listed(:al7400, :d20, (2013, 1), (2025, 12)),
  listed(:al7400, :k22, (2014, 1), (2025, 12)),
  listed(:ra8030, :b14, (2012, 1), (2025, 12)),
  listed(:ra8030, :b16, (2012, 1), (2025, 12)),
  listed(:ra8200, :d20, (2013, 1), (2020, 8)),
  listed(:ra8200, :k22, (2014, 1), (2020, 8)),
  listed(:ra8260, :d20, (2019, 1), (2025, 12)),
  listed(:ra8260, :k22, (2019, 1), (2025, 12)),
]

// Part numbers are copied from boxes and invoices, so their case and these separators don't count.
// Any other character does, such as _ or a colon.
fn part_key(text: Str) -> Text {
  keep_chars(text.upper_ascii(), char => char is not ' ' | '-' | '.' | '/' | '–' | '\u{a0}' | '\t')
}

const parts_by_key: List<(Text, Part)> = Part.all.map(part => (part_key(part.number), part))

pub fn find_part(typed: Str) -> Part? {
  wanted = part_key(typed)
  (_, part) = try parts_by_key.first_where(((known, _)) => known == wanted)
  part
}

// The parts whose number or kind has the typed text in it.
pub fn search(typed: Str) -> List<Part> {
  wanted = part_key(typed)
  Part.all.filter(
    part => part_key(part.number).contains(wanted) or part_key(part.kind.label).contains(wanted)
  )
}
