// These tests run the real server beside an empty database, on a simulated network and clock.
import json
import keys { FakeKeys }
import server/db { Schema }
import server/scenarios { Reply, TestClient, anonymous, as_user }
import server/test_db

with scenarios

const admin_token: Str = "the admin's token for tests"

// The test database accepts any client, so its password is empty.
with Keys, KeyChecks =
  FakeKeys.with_keys([("DATABASE_URL", "".bytes), ("ADMIN_TOKEN", admin_token.bytes)])

fn with_server(scene: fn()) { test_db.run(main, database.Migrations.steps, scene) }

fn with_token(name: Str, token: Str) -> TestClient {
  as_user(name).with_header("authorization", "Bearer {token}")
}

fn admin() -> TestClient { with_token("admin", admin_token) }

fn hire(name: Str, role: Role) -> TestClient {
  body = json.object().text("name", name).text("role", role.name).finish()
  id = admin().post("/accounts", body).int_at("id")
  with_token(name, admin().post("/accounts/{id}/token", "").text_at("token"))
}

fn add_bridge(client: TestClient, name: Str) -> Reply {
  client.post("/bridges", json.object().text("name", name).text("units", "kN, m").finish())
}

// ## Accounts and bridges

test "only an admin hands out tokens, and a new token ends the last one" {
  with_server(() => {
    ann = hire("ann", :analyst)
    expect ann.get("/bridges").status() == 200 and anonymous().get("/bridges").status() == 401
    expect ann.post("/accounts/2/token", "").status() == 403
    expect admin().post("/accounts/2/token", "").status() == 201
    expect ann.get("/bridges").status() == 401
  })
}

test "only an analyst adds a bridge, and everyone sees it" {
  with_server(() => {
    (ann, cy) = (hire("ann", :analyst), hire("cy", :checker))
    expect add_bridge(cy, "Mill Road").status() == 403
    expect add_bridge(admin(), "Mill Road").status() == 403
    expect add_bridge(ann, "Mill Road").status() == 201
    expect add_bridge(ann, "Mill Road").text_at("code") == "name_taken"
    expect cy.get("/bridges").json_at("items") == `[{"id":1,"name":"Mill Road","units":"kN, m"}]`
  })
}
