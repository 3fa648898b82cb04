// The tests of the whole server are in scenes/, with a file for each subject. Each runs the real
// server on a simulated network, disk and clock.
import server/scenarios

pub fn with_server(scenario: fn()) {
  scenarios.run(main, settings: ["DESIGNER_NAME=dee", "DESIGNER_PASSWORD=dee password"], scenario)
}
