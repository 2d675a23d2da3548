// The tests in server_tests/ use these to run the real server on a simulated network, disk and
// clock.
import server/scenarios { kill, start }

pub fn with_server(scenario: fn()) { scenarios.run(main, scenario) }

pub fn crash_and_restart() {
  kill()
  start([])
}
