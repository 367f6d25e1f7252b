// Tests of the server as a whole. Those of each subject are in the .tests file of that name.
import server/db { Schema }
import server/request_search
import server/scenarios
import server/test_db
import ./access { set_up_store, with_neighbor }
import ./scenes { admin_token }

with scenarios

// Runs the real server beside an empty database, on a simulated network and clock.
pub fn with_server(scene: fn()) {
  test_db.run(main, database.Migrations.steps, settings: ["ADMIN_TOKEN={admin_token}"], scene)
}

test "no request gets a 500" (seed: request_search.Seed) {
  set_time_limit(5m)
  request_search.run(with_neighbor, seed, set_up_store, requests: 200)
}
