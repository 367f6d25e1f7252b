// Tests of the server as a whole. Those of each subject are in the .tests file of that name.
import server/db { Schema }
import server/request_search
import server/scenarios
import server/test_db
import ./access { set_up_store, with_neighbor }
import ./scenes { admin_token }

with scenarios

// Runs the real server beside an empty database, on a simulated network and clock.
pub fn with_server(scene: fn()) {
  test_db.run(main, database.Migrations.steps, settings: ["ADMIN_TOKEN={admin_token}"], scene)
}

test "the service doesn't start without an ADMIN_TOKEN of at least 16 bytes" {
  given: List<Str> = if each(false, true) { ["ADMIN_TOKEN=fifteen-bytes-x"] } else { [] }
  test_db.run(main, database.Migrations.steps, autostart: false, settings: given, () => {
    ended = scenarios.run_command("")
    expect ended.exit_code == 2 and ended.stderr.contains("ADMIN_TOKEN")
  })
}

test "no request gets a 500" (seed: request_search.Seed) {
  set_time_limit(5m)
  request_search.run(with_neighbor, seed, set_up_store, requests: 200)
}
