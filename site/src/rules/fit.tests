import ./helpers { day }

fn car(engine: Engine, built_on: Str) -> Car { Car { engine, built_on: day(built_on) } }

test "an old number is followed through every successor" {
  expect lineage(:wp2041) == [:wp2041, :wp2186, :wp2310]
  expect lineage(:wp2310) == [:wp2310]
}

test "a listing takes in the whole of its first and last months" {
  expect not fits(:wp2310, car(:d20, "2017-08-31"))
  expect fits(:wp2310, car(:d20, "2017-09-01"))
  expect fits(:wp2041, car(:d20, "2018-06-30"))
  expect not fits(:wp2041, car(:d20, "2018-07-01"))
}

test "a successor doesn't inherit its predecessor's build dates" {
  expect newest_that_fits(:wp2041, car(:d20, "2016-04-12")) == :wp2186
  expect newest_that_fits(:wp2041, car(:d20, "2018-01-15")) == :wp2310
}

test "a successor doesn't inherit its predecessor's engines" {
  larger = car(:b16, "2015-05-05")
  expect fits(:wp1120, larger) and not fits(:wp1275, larger)
  expect newest_that_fits(:wp1120, larger) == :wp1120
  expect candidates(:wp1120, larger) == [:wp1120, :wp1275, :wp1290]
  expect candidates(:wp1120, car(:b14, "2015-05-05")) == [:wp1120, :wp1275]
}

test "a predecessor doesn't inherit from its successor either" {
  expect not fits(:wp2041, car(:d20, "2023-01-01"))
  expect newest_that_fits(:wp2041, car(:k22, "2016-04-12")) is none
}
