// Follows old part numbers to their successors, and checks each of them against a car.
import ./cars { Car, Engine }
import ./catalog { Listing, Part, listings, successor }

// Whether the catalog has a line for this very part, with the car's engine and its build month.
pub spec fn is_listed(part: Part, car: Car) -> Bool {
  built = (car.built_on.year, car.built_on.month)
  any line in listings {
    line.part == part
      and line.engine == car.engine
      and (line.first.year, line.first.month) <= built <= (line.last.year, line.last.month)
  }
}

pub fn fits(part: Part, car: Car) -> Bool {
  claim result == is_listed(part, car)

  listings.any(line => line.part == part and takes_in(line, car))
}

fn takes_in(line: Listing, car: Car) -> Bool {
  built = car.built_on.year_month()
  line.engine == car.engine
    and line.first.months_until(built) >= 0
    and built.months_until(line.last) >= 0
}

// The build months for which a part is listed with this engine, if it is at all.
pub fn listing(part: Part, engine: Engine) -> Listing? {
  claim match result {
    some(line) => listings.has(line) and line.part == part and line.engine == engine
    none => every line in listings { line.part != part or line.engine != engine }
  }

  listings.first_where(line => line.part == part and line.engine == engine)
}

// The part, and then each number that replaced it, oldest first.
pub fn lineage(part: Part) -> List<Part> {
  claim result.first() == part
  claim every i in 0..result.size { successor(result[i]) == result.get(i + 1) }
  claim every later in result { later.kind == part.kind }

  var parts: List<Part> = [part]
  while successor(parts[parts.size - 1]) is some(next) { parts.push(next) }
  parts
}

// What could go in a failed part's place: its lineage, and then other parts of its kind that fit.
pub fn candidates(failed: Part, car: Car) -> List<Part> {
  claim every part: Part {
    result.has(part)
      == (lineage(failed).has(part) or (part.kind == failed.kind and is_listed(part, car)))
  }

  claim every part in result { part.kind == failed.kind }

  line = lineage(failed)
  line
    + Part.all.filter(part => part.kind == failed.kind and fits(part, car) and not line.has(part))
}

// The newest number in the lineage that fits. That needn't be the newest number.
pub fn newest_that_fits(failed: Part, car: Car) -> Part? {
  spec line = lineage(failed)
  claim (result is none) == every part in line { not is_listed(part, car) }
  claim if result is some(part) {
    is_listed(part, car) and any at in 0..line.size {
      line[at] == part and every newer in line[at + 1..] { not is_listed(newer, car) }
    }
  }

  // A garage that follows the advice isn't told that it fitted the wrong kind of part.
  claim if result is some(part) { part.kind == failed.kind }

  lineage(failed).last_where(part => fits(part, car))
}
