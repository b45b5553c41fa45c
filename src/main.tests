// The tests of the whole server are in scenes/, with a file for each subject.
import server/scenarios
import ./scenes/helpers { supervisor_token }

// Runs a scene against the real server, on a simulated network, disk and clock.
pub fn with_server(scene: fn()) {
  scenarios.run(main, settings: ["SUPERVISOR_TOKENS=sam:{supervisor_token}"], scene)
}
