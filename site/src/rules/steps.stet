// The labor guide, which breaks each job into standard steps.
import ./cars { Timing }
import ./catalog { Kind }

// The steps are in the order that they're done. A step's time includes putting back what it
// removes.
pub table Step    | label: Str                         | minutes: Int {
  pressure_test   | "Pressure-test the cooling system" | 10
  lift            | "Raise the car"                    | 10
  battery         | "Disconnect the battery"           | 5
  drain           | "Drain the coolant"                | 15
  bumper          | "Front bumper off and on"          | 35
  fan             | "Fan shroud off and on"            | 15
  intake          | "Intake duct off and on"           | 10
  drive_belt      | "Drive belt off and on"            | 15
  engine_mount    | "Engine mount off and on"          | 25
  timing_cover    | "Timing cover off and on"          | 20
  timing_belt     | "Timing belt off and on"           | 40
  swap_pump       | "Swap the water pump"              | 30
  swap_thermostat | "Swap the thermostat"              | 20
  swap_timing_kit | "Swap the timing belt kit"         | 15
  swap_drive_kit  | "Swap the drive belt kit"          | 10
  swap_alternator | "Swap the alternator"              | 30
  swap_radiator   | "Swap the radiator"                | 30
  refill          | "Refill and bleed the coolant"     | 20
  charging_test   | "Test the charging"                | 10
  road_test       | "Road test"                        | 15
}

// The step that puts the new part in, without which there's no repair.
pub table swap_step(kind: Kind) -> Step {
  :water_pump  => :swap_pump
  :thermostat  => :swap_thermostat
  :timing_belt => :swap_timing_kit
  :drive_belt  => :swap_drive_kit
  :alternator  => :swap_alternator
  :radiator    => :swap_radiator
}

pub fn standard_steps(kind: Kind, timing: Timing) -> List<Step> {
  claim result.all_distinct(step => step)

  needed = other_steps(kind, timing) + [:lift, swap_step(kind)]
  proof filter_keeps_distinct(Step.all, step => needed.has(step))
  Step.all.filter(step => needed.has(step))
}

pub proof fn filter_keeps_distinct(steps: [Step], is_kept: fn(Step) -> Bool) {
  require steps.all_distinct(step => step)
  claim steps.filter(is_kept).all_distinct(step => step)
}

const cooling_work: List<Step> = [:pressure_test, :drain, :refill, :road_test]
const timing_work: List<Step> = [:drive_belt, :engine_mount, :timing_cover, :timing_belt]

// What a job needs besides raising the car and swapping the part.
table other_steps(kind: Kind, timing: Timing) -> List<Step> {
  :water_pump  | :belt  => cooling_work + timing_work
  :water_pump  | :chain => cooling_work + [:fan, :drive_belt]
  :thermostat  | _      => cooling_work + [:intake]
  :radiator    | _      => cooling_work + [:bumper, :fan]
  :timing_belt | _      => timing_work + [:road_test]
  :drive_belt  | _      => [:drive_belt]
  :alternator  | _      => [:battery, :intake, :drive_belt, :charging_test]
}

pub fn standard_minutes(steps: [Step]) -> Int { steps.sum(step => step.minutes) }

test "each job's standard time is the sum of its steps" {
  expect Kind.all.map(kind => standard_minutes(standard_steps(kind, :belt)))
    == [200, 100, 140, 35, 80, 150]
  expect standard_minutes(standard_steps(:water_pump, :chain)) == 130
}
