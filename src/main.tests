// These tests run the real server beside an empty database, on a simulated network and clock.
import json
import keys { FakeKeys }
import server/db { Schema }
import server/scenarios { TestClient, anonymous, as_user }
import server/test_db

with scenarios

const admin_token: Str = "the admin's token for tests"

// The test database accepts any client, so its password is empty.
with Keys, KeyChecks =
  FakeKeys.with_keys([("DATABASE_URL", "".bytes), ("ADMIN_TOKEN", admin_token.bytes)])

fn with_server(scene: fn()) { test_db.run(main, database.Migrations.steps, scene) }

fn with_token(name: Str, token: Str) -> TestClient {
  as_user(name).with_header("authorization", "Bearer {token}")
}

fn admin() -> TestClient { with_token("admin", admin_token) }

fn add_operator(name: Str) -> TestClient {
  body = json.object().text("name", name).text("role", "operator").finish()
  id = admin().post("/accounts", body).int_at("id")
  with_token(name, admin().post("/accounts/{id}/token", "").text_at("token"))
}

fn add_paper(name: Str) -> Int {
  admin().post("/papers", json.object().text("name", name).finish()).int_at("id")
}

fn machine_json(name: Str, setup: Int, percent: Str) -> Text {
  `{"name":"`
    + name
    + `","starting_loss":{"setup":`
    + "{setup}"
    + `,"running_percent":`
    + percent
    + `}}`
}

fn add_machine(name: Str, setup: Int, percent: Str) -> Int {
  admin().post("/machines", machine_json(name, setup, percent)).int_at("id")
}

test "only estimators hand out tokens, and a new token ends the last one" {
  with_server(() => {
    ann = add_operator("ann")
    expect ann.get("/papers").status() == 200 and anonymous().get("/papers").status() == 401
    expect ann.post("/accounts/2/token", "").status() == 403
    expect admin().post("/accounts/2/token", "").status() == 201
    expect ann.get("/papers").status() == 401
  })
}

test "estimators add papers, each with a name of its own" {
  with_server(() => {
    _ = add_paper("Silk 130")
    expect admin().post("/papers", `{"name":"Silk 130"}`).text_at("code") == "name_taken"
    expect admin().post("/papers", `{"name":" "}`).status() == 400

    ann = add_operator("ann")
    expect ann.post("/papers", `{"name":"Board"}`).status() == 403
    expect ann.get("/papers").json_at("items") == `[{"id":1,"name":"Silk 130"}]`
  })
}

test "estimators add machines, and change their starting losses" {
  with_server(() => {
    _ = add_machine("Press", 100, "2.5")
    _ = add_machine("Folder", 20, "1")
    expect admin().post("/machines", machine_json("Press", 0, "0")).status() == 409
    expect admin().post("/machines", machine_json("Binder", -1, "0")).status() == 400
    expect admin().post("/machines", machine_json("Binder", 0, "100.1")).status() == 400

    expect admin().put("/machines/1", machine_json("Press", 80, "0.125")).status() == 200
    expect admin().put("/machines/1", machine_json("Folder", 0, "0")).status() == 409
    expect admin().put("/machines/9", machine_json("Binder", 0, "0")).status() == 404

    ann = add_operator("ann")
    expect ann.put("/machines/1", machine_json("Press", 0, "0")).status() == 403
    expect ann.get("/machines").json_at("items.0.starting_loss")
      == `{"setup":80,"running_percent":0.1250}`
  })
}
