fn guide(kind: Kind, timing: Timing) -> Text {
  standard_steps(kind, timing).map(step => "{step.name} {step.minutes}").join(", ")
}

// This is a second copy of the labor guide. Which steps two jobs share decides what's cut, and a
// job's total wouldn't show that one step had been swapped for another of the same length.
test "each job has the steps and the times that the distributor gives" {
  expect guide(:water_pump, :belt)
    == "pressure_test 10, lift 10, drain 15, drive_belt 15, engine_mount 25, timing_cover 20, timing_belt 40, swap_pump 30, refill 20, road_test 15"
  expect guide(:water_pump, :chain)
    == "pressure_test 10, lift 10, drain 15, fan 15, drive_belt 15, swap_pump 30, refill 20, road_test 15"

  timing = each(Timing.all)
  expect guide(:thermostat, timing)
    == "pressure_test 10, lift 10, drain 15, intake 10, swap_thermostat 20, refill 20, road_test 15"
  expect guide(:timing_belt, timing)
    == "lift 10, drive_belt 15, engine_mount 25, timing_cover 20, timing_belt 40, swap_timing_kit 15, road_test 15"
  expect guide(:drive_belt, timing) == "lift 10, drive_belt 15, swap_drive_kit 10"
  expect guide(:alternator, timing)
    == "lift 10, battery 5, intake 10, drive_belt 15, swap_alternator 30, charging_test 10"
  expect guide(:radiator, timing)
    == "pressure_test 10, lift 10, drain 15, bumper 35, fan 15, swap_radiator 30, refill 20, road_test 15"
}
