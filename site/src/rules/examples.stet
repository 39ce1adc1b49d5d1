// Claims to start from, each of which shows one of the rules at work.
import time { Date }
import ./form { Entry, Form }

pub table Example | label: Str {
  shared_work     | "Two repairs that share work"
  wrong_pump      | "A successor that doesn't fit"
  high_mileage    | "Out of kilometers, with time to spare"
  big_job         | "Three repairs, and one a day too late"
}

pub fn Example.form(self) -> Form {
  match self {
    :shared_work => shared_work()
    :wrong_pump => wrong_pump()
    :high_mileage => high_mileage()
    :big_job => big_job()
  }
}

const example_forms: List<Form> = Example.all.map(example => example.form())

pub fn is_unchanged_example(form: Form) -> Bool { example_forms.has(form) }

fn on(text: Str) -> Date { Date.parse(text) else panic("an example has a bad date") }

fn shared_work() -> Form {
  pump = Entry {
    id: 1,
    old_part: "WP-2041",
    new_part: "WP-2186",
    fault: "Coolant leaking from the shaft seal",
    fitted_on: on("2025-06-17"),
    fitted_km: "118,400",
    failed_on: on("2026-11-23"),
    failed_km: "152,900",
    minutes: "225",
  }

  thermostat = Entry {
    ..pump,
    id: 2,
    old_part: "TH-3105",
    new_part: "TH-3220",
    fault: "Stuck open",
    minutes: "100",
  }

  Form {
    garage: "Kfz-Werkstatt Sommer, Köln",
    job_card: "A-4471",
    repaired_on: on("2026-11-25"),
    plate: "K-MS 2041",
    model: :kranich,
    engine: :d20,
    built_on: on("2016-04-12"),
    entries: [pump, thermostat],
    next_id: 3,
  }
}

fn wrong_pump() -> Form {
  pump = Entry {
    id: 1,
    old_part: "WP-1120",
    new_part: "WP-1275",
    fault: "Noisy bearing",
    fitted_on: on("2026-01-20"),
    fitted_km: "84,200",
    failed_on: on("2026-10-05"),
    failed_km: "93,750",
    minutes: "200",
  }

  Form {
    garage: "Autohaus Yildiz, Dortmund",
    job_card: "26-1093",
    repaired_on: on("2026-10-07"),
    plate: "DO-LE 160",
    model: :lerche,
    engine: :b16,
    built_on: on("2017-09-04"),
    entries: [pump],
    next_id: 2,
  }
}

fn high_mileage() -> Form {
  pump = Entry {
    id: 1,
    old_part: "WP-4400",
    new_part: "WP-4415",
    fault: "Leaking at the gasket",
    fitted_on: on("2025-10-02"),
    fitted_km: "201,000",
    failed_on: on("2026-12-01"),
    failed_km: "268,300",
    minutes: "130",
  }

  radiator = Entry {
    ..pump,
    id: 2,
    old_part: "RA-8200",
    new_part: "RA-8260",
    fault: "Split end tank",
    minutes: "150",
  }

  Form {
    garage: "Nutzfahrzeuge Brandt, Hamburg",
    job_card: "N-7720",
    repaired_on: on("2026-12-02"),
    plate: "HH-PK 884",
    model: :dachs,
    engine: :k22,
    built_on: on("2019-11-18"),
    entries: [pump, radiator],
    next_id: 3,
  }
}

fn big_job() -> Form {
  pump = Entry {
    id: 1,
    old_part: "WP-2041",
    new_part: "WP-2310",
    fault: "Seized",
    fitted_on: on("2025-09-14"),
    fitted_km: "96,000",
    failed_on: on("2026-09-15"),
    failed_km: "117,500",
    minutes: "200",
  }

  timing = Entry {
    ..pump,
    id: 2,
    old_part: "TB-5010",
    new_part: "TB-5090",
    fault: "Tensioner has play",
    minutes: "140",
  }

  belt = Entry {
    ..pump,
    id: 3,
    old_part: "DB-6340",
    new_part: "DB-6340",
    fault: "Cracked ribs",
    minutes: "35",
  }

  Form {
    garage: "Meisterbetrieb Nowak, Leipzig",
    job_card: "0915-3",
    repaired_on: on("2026-09-18"),
    plate: "L-NW 318",
    model: :kranich,
    engine: :d20,
    built_on: on("2018-02-06"),
    entries: [pump, timing, belt],
    next_id: 4,
  }
}
