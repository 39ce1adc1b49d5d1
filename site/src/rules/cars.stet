// The cars that the catalog knows. The makes, the models and the engines are all invented.
import time

// What turns the camshaft. Where that's a belt, the water pump sits behind it.
pub type Timing = belt | chain

pub table Engine | code: Str | label: Str   | timing: Timing {
  b14            | "B14"     | "1.4 petrol" | :belt
  b16            | "B16"     | "1.6 petrol" | :belt
  d20            | "D20"     | "2.0 diesel" | :belt
  k22            | "K22"     | "2.2 diesel" | :chain
}

pub table Model | label: Str                   | first_year: Int | last_year: Int {
  lerche        | "Havelwerk Lerche hatchback" | 2012            | 2023
  kranich       | "Havelwerk Kranich estate"   | 2013            | 2025
  dachs         | "Oderland Dachs van"         | 2014            | 2025
}

pub fn Model.engines(self) -> List<Engine> {
  match self {
    :lerche => [:b14, :b16]
    :kranich => [:b14, :b16, :d20]
    :dachs => [:d20, :k22]
  }
}

// All that decides whether a part fits.
pub data Car { engine: Engine, built_on: time.Date }

test "each model has the years and the engines that the catalog gives" {
  expect Model.all.map(model => (model.first_year, model.last_year, model.engines()))
    == [(2012, 2023, [:b14, :b16]), (2013, 2025, [:b14, :b16, :d20]), (2014, 2025, [:d20, :k22])]
  expect Engine.all.filter(engine => engine.timing == :chain) == [:k22]
}
