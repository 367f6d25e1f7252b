// These tests run the real server beside an empty database, on a simulated network and clock.
import keys { FakeKeys }
import server/db { Schema }
import server/scenarios { Reply, TestClient, anonymous, as_user }
import server/test_db

with scenarios

const admin_token: Str = "the admin's token for tests"

// The test database accepts any client, so its password is empty.
with Keys, KeyChecks =
  FakeKeys.with_keys([("DATABASE_URL", "".bytes), ("ADMIN_TOKEN", admin_token.bytes)])

fn with_server(scene: fn()) { test_db.run(main, database.Migrations.steps, scene) }

fn with_token(name: Str, token: Str) -> TestClient {
  as_user(name).with_header("authorization", "Bearer {token}")
}

fn office() -> TestClient { with_token("head office", admin_token) }

fn is_refused(reply: Reply, status: Int, code: Str) -> Bool {
  reply.status() == status and reply.text_at("code") == code
}

// ## Items

const produce: Str = """
  \{"items": [
    \{"plu": 4011, "name": "Bananas"}, \{"plu": 4131, "name": "Fuji"}, \{"plu": 4133, "name": "Gala"},
    \{"plu": 4048, "name": "Limes"}, \{"plu": 4562, "name": "Carrots"}, \{"plu": 4629, "name": "Leeks"}]}
  """

test "head office adds and renames items" {
  with_server(() => {
    expect anonymous().post("/items", produce).status() == 401
    expect office().post("/items", produce).status() == 204
    expect office().post("/items", `{"items":[{"plu":4011,"name":"Plantains"}]}`).status() == 204
    expect test_db.rows("select plu from item").size == 6
    expect test_db.rows("select plu from item where name = 'Plantains'").size == 1
  })
}

test "a bad list of items saves nothing" {
  with_server(() => {
    twice = office().post("/items", `{"items":[{"plu":1,"name":"A"},{"plu":1,"name":"B"}]}`)
    expect is_refused(twice, 400, "repeated_item")
    expect office().post("/items", `{"items":[{"plu":1,"name":" "}]}`).status() == 400
    expect office().post("/items", `{"items":[{"plu":0,"name":"A"}]}`).status() == 400
    expect test_db.rows("select plu from item").is_empty()
  })
}
