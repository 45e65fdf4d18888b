const usual = `{"min": -100, "max": 200, "margin": 10}`

// An arm's file, in which the wrist has these limits and the other joints have the usual ones.
fn arm_file(wrist: Str = usual, flip_band: Int = 5) -> Text {
  others = [1, 2, 3, 4, 6].map(joint => "\"j{joint}\": {usual}").join(", ")
  "\{{others}, \"j5\": {wrist}, \"flip_band\": {flip_band}}"
}

fn describe(file: Str, joint: Joint) -> Text {
  arm = Arm.read(file) catch e { return "{e}" }
  arm.thresholds()
    .filter(each => each.joint == joint)
    .map(
      each => "{each.kind.name} {each.boundary.keep_out.name} {each.boundary.angle} ({each.margin})"
    )
    .join(", ")
}

test "a joint has two limits and two warnings" {
  expect describe(arm_file(), each(1, 2, 3, 4, 6))
    == "limit below -100 (0), limit above 200 (0), warning below -90 (10), warning above 190 (10)"
}

test "the fifth joint has the flip band too, and a margin of 0 turns warnings off" {
  expect describe(arm_file(`{"min": -50, "max": 60, "margin": 0}`), 5)
    == "limit below -50 (0), limit above 60 (0), flip above -5 (5), flip below 5 (5)"
}

test "each joint gets its own limits" {
  joints =
    [1, 2, 3, 4, 5, 6].map(n => "\"j{n}\": \{\"min\": -{n}0, \"max\": {n}00, \"margin\": {n}}")
  arm = Arm.read("\{{joints.join(", ")}, \"flip_band\": 5}")
  joint = each(1..=6)
  expect arm.limits(joint) == Limits { min: -10 * joint, max: 100 * joint, margin: joint }
}

test "limits that make no sense are refused" {
  expect describe(arm_file(`{"min": 60, "max": -50, "margin": 0}`), 5)
    == `"j5": min must be below max`
  expect describe(arm_file(`{"min": -50, "max": 50, "margin": 50}`), 5)
    == `"j5": the margins leave no room between min and max`
  expect describe(arm_file(`{"min": -50, "max": 50, "margin": -1}`), 5)
    == `"j5.margin": can't be negative`
  expect describe(arm_file(`{"min": -50.5, "max": 50, "margin": 1}`), 5)
    == `"j5.min": must be a whole number`
  expect describe(arm_file(`{"min": -50, "max": 50, "margins": 1}`), 5)
    == `"j5": line 1: margins isn't allowed here. Did you mean margin?`
  expect describe(arm_file(flip_band: 0), 5) == `"flip_band": must be at least 1`
  expect describe(arm_file().replace("\"j2\": {usual}, ", ""), 5) == `"j2": is needed`
}
