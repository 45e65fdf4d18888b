// The tests of the whole command are in end_to_end/, by subject.
import server/scenarios

// Runs a test's commands with the real main, on a simulated machine whose only file is arm.json.
pub fn with_arm(arm: Str, scene: fn()) {
  scenarios.run(main, autostart: false, files: [("arm.json", arm.bytes)], scene)
}
