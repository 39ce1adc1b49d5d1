import time { Date }
import ./cars { Model }
import ./catalog { Kind }
import ./helpers { day }

fn car(engine: Engine, built_on: Str) -> Car { Car { engine, built_on: day(built_on) } }

test "an old number is followed through every successor" {
  expect lineage(:wp2041) == [:wp2041, :wp2186, :wp2310]
  expect lineage(:wp2310) == [:wp2310]
}

test "a listing takes in the whole of its first and last months" {
  expect not fits(:wp2310, car(:d20, "2017-08-31"))
  expect fits(:wp2310, car(:d20, "2017-09-01"))
  expect fits(:wp2041, car(:d20, "2018-06-30"))
  expect not fits(:wp2041, car(:d20, "2018-07-01"))
}

test "a successor doesn't inherit its predecessor's build dates" {
  expect newest_that_fits(:wp2041, car(:d20, "2016-04-12")) == :wp2186
  expect newest_that_fits(:wp2041, car(:d20, "2018-01-15")) == :wp2310
}

test "a successor doesn't inherit its predecessor's engines" {
  larger = car(:b16, "2015-05-05")
  expect fits(:wp1120, larger) and not fits(:wp1275, larger)
  expect newest_that_fits(:wp1120, larger) == :wp1120
  expect candidates(:wp1120, larger) == [:wp1120, :wp1275, :wp1290]
  expect candidates(:wp1120, car(:b14, "2015-05-05")) == [:wp1120, :wp1275]
}

test "a predecessor doesn't inherit from its successor either" {
  expect not fits(:wp2041, car(:d20, "2023-01-01"))
  expect newest_that_fits(:wp2041, car(:k22, "2016-04-12")) is none
}

// A car from each month in which some model was built with this engine, oldest first.
fn cars_with(engine: Engine) -> List<Car> {
  models = Model.all.filter(model => model.engines().has(engine))
  var cars = List<Car>()
  for year in 2000..2040 {
    if not models.any(model => model.first_year <= year <= model.last_year) { continue }
    for month in 1..=12 {
      cars.push(Car { engine, built_on: Date { year, month, day: 15 } })
    }
  }

  cars
}

test "these are all the cars that a part fits and its successor doesn't" {
  var dropped = List<Text>()
  for part in Part.all {
    next = successor(part) else continue
    for engine in Engine.all {
      months = cars_with(engine)
        .filter(one => fits(part, one) and not fits(next, one))
        .map(one => one.built_on.year_month())
      first = months.first() else continue
      dropped.push("{next.number}: {engine.code} {first} to {months[months.size - 1]}")
    }
  }

  expect dropped == [
    "WP-1275: B16 2012-01 to 2019-12",
    "WP-2310: D20 2013-01 to 2017-08",
    "TH-3220: K22 2014-01 to 2017-12",
    "AL-7150: B14 2012-01 to 2015-02",
    "AL-7150: B16 2012-01 to 2015-02",
    "RA-8260: D20 2013-01 to 2018-12",
    "RA-8260: K22 2014-01 to 2018-12",
  ]
}

// Otherwise some car's repair would be refused whatever the garage fitted.
test "every car can get each kind of part, but no timing belt fits an engine with a chain" {
  (engine, kind) = (each(Engine.all), each(Kind.all))
  has_one = kind != :timing_belt or engine.timing == :belt
  for one in cars_with(engine) {
    expect Part.all.any(part => part.kind == kind and fits(part, one)) == has_one
  }
}
