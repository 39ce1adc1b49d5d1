// The labor guide, which breaks each job into standard steps.
import ./cars { Timing }
import ./catalog { Kind }

// The steps are in the order that they're done. A step's time includes putting back what it
// removes.
pub table Step    | label: Str                         | minutes: Int {
  pressure_test   | "Pressure-test the cooling system" | 10
  lift            | "Raise the car"                    | 10
  battery         | "Disconnect the battery"           | 5
  drain           | "Drain the coolant"                | 15
  bumper          | "Front bumper off and on"          | 35
  fan             | "Fan shroud off and on"            | 15
  intake          | "Intake duct off and on"           | 10
  drive_belt      | "Drive belt off and on"            | 15
  engine_mount    | "Engine mount off and on"          | 25
  timing_cover    | "Timing cover off and on"          | 20
  timing_belt     | "Timing belt off and on"           | 40
  swap_pump       | "Swap the water pump"              | 30
  swap_thermostat | "Swap the thermostat"              | 20
  swap_timing_kit | "Swap the timing belt kit"         | 15
  swap_drive_kit  | "Swap the drive belt kit"          | 10
  swap_alternator | "Swap the alternator"              | 30
  swap_radiator   | "Swap the radiator"                | 30
  refill          | "Refill and bleed the coolant"     | 20
  charging_test   | "Test the charging"                | 10
  road_test       | "Road test"                        | 15
}

// The step that puts the new part in, without which there's no repair.
pub table swap_step(kind: Kind) -> Step {
  :water_pump  => :swap_pump
  :thermostat  => :swap_thermostat
  :timing_belt => :swap_timing_kit
  :drive_belt  => :swap_drive_kit
  :alternator  => :swap_alternator
  :radiator    => :swap_radiator
}

pub fn standard_steps(kind: Kind, timing: Timing) -> List<Step> {
  Step.all.filter(step => step == swap_step(kind) or goes_with(step, kind, timing))
}

// Which jobs need each of the other steps.
table goes_with(step: Step, kind: Kind, timing: Timing) -> Bool {
  :lift                               | _                                       | _                   => true
  :pressure_test or :drain or :refill | :water_pump or :thermostat or :radiator | _                   => true
  :road_test                          | :water_pump or :thermostat or :radiator or :timing_belt | _   => true
  :drive_belt                         | :water_pump or :timing_belt or :drive_belt or :alternator | _ => true
  :engine_mount or :timing_cover or :timing_belt | :timing_belt                 | _                   => true
  :engine_mount or :timing_cover or :timing_belt | :water_pump                  | :belt               => true
  :fan                                | :water_pump                             | :chain              => true
  :fan or :bumper                     | :radiator                               | _                   => true
  :intake                             | :thermostat or :alternator              | _                   => true
  :battery or :charging_test          | :alternator                             | _                   => true
  _                                   | _                                       | _                   => false
}

pub fn standard_minutes(steps: [Step]) -> Int { steps.sum(step => step.minutes) }

test "each job's standard time is the sum of its steps" {
  expect Kind.all.map(kind => standard_minutes(standard_steps(kind, :belt)))
    == [200, 100, 140, 35, 80, 150]
  expect standard_minutes(standard_steps(:water_pump, :chain)) == 130
}
