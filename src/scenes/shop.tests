// What the scenes in this folder share: a shop, its people and orders, and their usual requests.
import json
import server/scenarios { Reply, TestClient, as_user }
import ../main { admin_token, with_server }

// ## People

pub fn with_token(name: Str, token: Str) -> TestClient {
  as_user(name).with_header("authorization", "Bearer {token}")
}

pub fn admin() -> TestClient { with_token("admin", admin_token) }

pub fn add_person(name: Str, role: Str) -> TestClient {
  body = json.object().text("name", name).text("role", role).finish()
  id = admin().post("/accounts", body).int_at("id")
  with_token(name, admin().post("/accounts/{id}/token", "").text_at("token"))
}

pub fn add_operator(name: Str) -> TestClient { add_person(name, "operator") }

// ## Papers and machines

pub fn post_paper(name: Str) -> Reply {
  admin().post("/papers", json.object().text("name", name).finish())
}

pub fn add_paper(name: Str) -> Int { post_paper(name).int_at("id") }

pub fn machine_json(name: Str, setup: Int, percent: Str) -> Text {
  `{"name":"`
    + name
    + `","starting_loss":{"setup":`
    + "{setup}"
    + `,"running_percent":`
    + percent
    + `}}`
}

pub fn add_machine(name: Str, setup: Int, percent: Str) -> Int {
  admin().post("/machines", machine_json(name, setup, percent)).int_at("id")
}

// A machine's name and starting loss.
pub data ShopMachine { name: Text, setup: Int, percent: Text }

// These are the machines of README.md's example.
const usual_machines = [
  ShopMachine { name: "Press", setup: 100, percent: "2" },
  ShopMachine { name: "Folder", setup: 20, percent: "1" },
  ShopMachine { name: "Binder", setup: 10, percent: "1" },
]

pub const digital_machines = [
  ShopMachine { name: "Digital", setup: 0, percent: "1" },
  ShopMachine { name: "Offset", setup: 100, percent: "2" },
  ShopMachine { name: "Binder", setup: 2, percent: "1" },
]

// Paper 1 is Board and paper 2 is Silk. The machines are numbered from 1.
pub fn with_shop(machines: [ShopMachine] = usual_machines, scene: fn()) {
  with_server(() => {
    _ = (add_paper("Board"), add_paper("Silk"))
    for machine in machines {
      _ = add_machine(machine.name, machine.setup, machine.percent)
    }

    scene()
  })
}

// ## Orders

pub const flyer: Str =
  `"sections": [{"name": "flyer", "paper_id": 1, "steps": [{"machine_id": 1}]}]`

// The cover is printed four to a sheet, and each book has two folded text sheets.
pub const booklet: Str = """
  "sections": [
    \{"name": "cover", "paper_id": 1, "steps": [\{"machine_id": 1, "cut_into": 4}]},
    \{"name": "text", "paper_id": 2, "per_book": 2,
      "steps": [\{"machine_id": 1}, \{"machine_id": 2}]}],
  "binding": \{"paper_id": 2, "steps": [\{"machine_id": 3}]}
  """

// The steps of `booklet`.
pub const cover_press = 1
pub const text_press = 2
pub const folder = 3
pub const binder = 4

pub fn at_safety(safety: Int, made_as: Str) -> Text { "\"safety\": {safety}, {made_as}" }

pub fn estimate(quantity: Int, made_as: Str) -> Reply {
  admin().post("/estimates", "\{\"quantity\": {quantity}, {made_as}}")
}

// What an estimate gives its first section.
pub fn sheets_and_spare(quantity: Int, safety: Int, made_as: Str = flyer) -> (Int, Int) {
  reply = estimate(quantity, at_safety(safety, made_as))
  (reply.int_at("sections.0.sheets"), reply.int_at("sections.0.spare"))
}

pub fn sheets_for(flyers: Int, safety: Int = 0) -> Int { sheets_and_spare(flyers, safety).0 }

// ## Jobs

pub fn job_json(quantity: Int, made_as: Str) -> Text {
  "\{\"name\": \"Annual report\", \"quantity\": {quantity}, {made_as}}"
}

pub fn start_job(quantity: Int, made_as: Str) -> Int {
  admin().post("/jobs", job_json(quantity, made_as)).int_at("id")
}

pub fn set_safety(job: Int, safety: Int) -> Reply {
  admin().put("/jobs/{job}/safety", json.object().put("safety", safety).finish())
}

// ## Entries

pub fn pallet_json(step: Int, good: Int, spoiled: Int, ends_run: Bool = false) -> Text {
  json.object()
    .put("step", step)
    .put("good", good)
    .put("spoiled", spoiled)
    .put("ends_run", ends_run)
    .finish()
}

pub fn report(job: Int, step: Int, good: Int, spoiled: Int, ends_run: Bool = false) -> Reply {
  admin().post("/jobs/{job}/pallets", pallet_json(step, good, spoiled, ends_run))
}

pub fn paper_json(section: Str, sheets: Int) -> Text {
  json.object().text("section", section).put("sheets", sheets).finish()
}

pub fn issue(job: Int, section: Str, sheets: Int) -> Reply {
  admin().post("/jobs/{job}/paper", paper_json(section, sheets))
}

// The `sheets` of each item of a list in the reply.
pub fn sheets_in(reply: Reply, list: Str) -> List<Int> {
  List.filled_by(reply.int_at("{list}.size"), at => reply.int_at("{list}.{at}.sheets"))
}

// The status of a job of flyers after an entry, and the sheets of its shortage and its top-up.
pub fn warnings_in(reply: Reply) -> (Text, List<Int>, List<Int>) {
  (reply.text_at("job.status"), sheets_in(reply, "job.shortages"), sheets_in(reply, "job.top_ups"))
}

// ## Losses

pub fn print_flyers(good: Int, spoiled: Int) {
  expect report(start_job(100_000, flyer), 1, good, spoiled, ends_run: true).status() == 201
}

// As "setup, running percent, basis, runs".
pub fn loss_of(machine: Int, paper: Int) -> Text {
  reply = admin().get("/machines/{machine}/losses/{paper}")
  loss = "{reply.int_at("loss.setup")}, {reply.json_at("loss.running_percent")}"
  "{loss}, {reply.text_at("basis")}, {reply.int_at("runs")}"
}

pub const starting_press: Str = "100, 2.0000, starting, 0"

pub fn margin_at(safety: Int) -> Int {
  admin().get("/machines/1/losses/1?safety={safety}").int_at("margin_percent")
}
