// Tokens, and who may call each route.
import tasks
import server/access_test { Customer }
import server/request_search
import server/scenarios { anonymous }
import server/test_db
import ../main { with_server }
import ./shop {
  add_machine, add_operator, add_paper, add_person, admin, estimate, flyer, issue, pallet_json,
  paper_json, report, set_safety, start_job, with_token,
}

with main

// ## Tokens

test "an operator can't even renew their own token, and a new one from account 1 ends the last" {
  with_server(() => {
    ann = add_operator("ann")
    expect ann.get("/papers").status() == 200 and anonymous().get("/papers").status() == 401
    expect ann.post("/accounts/2/token", "").status() == 403
    expect admin().post("/accounts/2/token", "").status() == 201
    expect ann.get("/papers").status() == 401
  })
}

test "a new token for the admin's account doesn't end ADMIN_TOKEN" {
  with_server(() => {
    second = with_token("second", admin().post("/accounts/1/token", "").text_at("token"))
    expect second.get("/papers").status() == 200 and admin().get("/papers").status() == 200
  })
}

test "an estimator can only replace their own token, so replacing that locks them out" {
  with_server(() => {
    (eve, ann) = (add_person("eve", "estimator"), add_operator("ann"))  // They're 2 and 3.
    expect eve.post("/accounts", `{"name":"bo","role":"estimator"}`).int_at("id") == 4

    before = test_db.read_rows()
    for id in [1, 3, 4, 999] { expect eve.post("/accounts/{id}/token", "").status() == 403 }
    for id in [1, 2, 3, 999] { expect ann.post("/accounts/{id}/token", "").status() == 403 }
    expect admin().post("/accounts/999/token", "").status() == 404
    expect test_db.read_rows() == before and ann.get("/papers").status() == 200

    renewed = with_token("eve", eve.post("/accounts/2/token", "").text_at("token"))
    expect renewed.get("/papers").status() == 200
    expect admin().post("/accounts/2/token", "").status() == 201
    expect eve.get("/papers").status() == 401 and renewed.get("/papers").status() == 401
  })
}

test "someone who renews their token while the admin replaces it is still locked out" {
  set_time_limit(5m)
  with_server(() => {
    _ = add_person("eve", "estimator")
    path = "/accounts/{each(2, 1)}/token"
    leaver = with_token("leaver", admin().post(path, "").text_at("token"))
    callers = each([leaver, admin()], [admin(), leaver])
    replies = simulate(only: [], () => tasks.map_index(2, at => callers[at].post(path, "")))

    expect leaver.get("/papers").status() == 401
    for at, reply in replies {
      is_admin = callers[at].name == "admin"
      if not is_admin and reply.status() == 401 { continue }
      holder = with_token("holder", reply.text_at("token"))
      expect holder.get("/papers").status() == if is_admin { 200 } else { 401 }
    }
  })
}

test "account 1 can hand out tokens with its stored token too" {
  with_server(() => {
    ann = add_operator("ann")
    second = with_token("second", admin().post("/accounts/1/token", "").text_at("token"))
    expect second.post("/accounts/2/token", "").status() == 201
    expect ann.get("/papers").status() == 401
  })
}

// ## Every route

fn set_up_staff(name: Str) -> Customer {
  _ = (add_paper(name), add_machine(name, 100, "2"))
  _ = estimate(1000, flyer)
  (job, operator) = (start_job(1000, flyer), add_operator(name))
  _ = start_job(500, flyer)
  pallet = report(job, 1, 500, 100).int_at("entry_id")
  paper = issue(job, "flyer", 10).int_at("entry_id")
  _ = admin().put("/jobs/{job}/pallets/{pallet}", pallet_json(1, 400, 100))
  _ = admin().put("/jobs/{job}/paper/{paper}", paper_json("flyer", 20))
  _ = set_safety(job, 90)

  Customer {
    people: [admin(), operator],
    refused: [
      (
        operator,
        "POST PUT PATCH DELETE /* except /estimates /jobs/:id/pallets/* /jobs/:id/paper/*",
      ),
    ],
  }
}

// This finds each route by itself, including any that are added later.
test "an operator can only record entries, and a stranger can do nothing" {
  set_time_limit(5m)
  access_test.run(scene => with_server(scene), set_up_staff, [:shared("/*")])
}

test "no sequence of requests panics or gets a 500" (seed: request_search.Seed) {
  set_time_limit(20m)
  request_search.run(scene => with_server(scene), seed, set_up_staff)
}
