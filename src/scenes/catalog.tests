// Adding and changing papers and machines, each with a name of its own.
import sql
import tasks
import server/scenarios { Reply }
import server/test_db
import ../main { with_old_database, with_server }
import ./shop {
  add_machine, add_operator, add_paper, admin, estimate, flyer, loss_of, machine_json, post_paper,
  sheets_for, with_shop,
}

with main

test "estimators add papers, each with a name of its own" {
  with_server(() => {
    _ = add_paper("Silk 130")
    expect admin().post("/papers", `{"name":"Silk 130"}`).text_at("code") == "name_taken"
    expect admin().post("/papers", `{"name":" "}`).status() == 400

    ann = add_operator("ann")
    expect ann.post("/papers", `{"name":"Board"}`).status() == 403
    expect ann.get("/papers").json_at("items") == `[{"id":1,"name":"Silk 130"}]`
  })
}

test "estimators add machines, and change their starting losses" {
  with_server(() => {
    _ = add_machine("Press", 100, "2.5")
    _ = add_machine("Folder", 20, "1")
    expect admin().post("/machines", machine_json("Press", 0, "0")).status() == 409
    expect admin().post("/machines", machine_json("Binder", -1, "0")).status() == 400
    expect admin().post("/machines", machine_json("Binder", 0, "100.1")).status() == 400

    expect admin().put("/machines/1", machine_json("Press", 80, "0.125")).status() == 200
    taken = admin().put("/machines/1", machine_json("Folder", 0, "0"))
    expect taken.status() == 409
    expect taken.body == admin().post("/machines", machine_json("Folder", 0, "0")).body
    expect admin().put("/machines/9", machine_json("Binder", 0, "0")).status() == 404

    ann = add_operator("ann")
    expect ann.put("/machines/1", machine_json("Press", 0, "0")).status() == 403
    expect ann.get("/machines").json_at("items.0.starting_loss")
      == `{"setup":80,"running_percent":0.1250}`
  })
}

test "a list comes in pages, and the last has no next" {
  with_shop(() => {
    first = admin().get("/machines?limit=2")
    expect first.int_at("items.size") == 2
    expect first.int_at("items.0.id") == 1 and first.int_at("items.1.id") == 2

    rest = admin().get("/machines?limit=2&after={first.text_at("next")}")
    expect rest.int_at("items.size") == 1 and rest.int_at("items.0.id") == 3
    expect not rest.body.contains("next")
  })
}

// ## Names

fn is_name_taken(reply: Reply) -> Bool {
  reply.status() == 409 and reply.text_at("code") == "name_taken"
}

fn names_at(path: Str) -> List<Text> {
  listed = admin().get(path)
  List.filled_by(listed.int_at("items.size"), at => listed.text_at("items.{at}.name"))
}

test "a name can have 100 characters, however many bytes they take" {
  with_shop(() => {
    expect post_paper("\u{e9}".repeat(100)).status() == 201
    expect post_paper("\u{e9}".repeat(101)).status() == 400
  })
}

test "a paper can't be added again in another case, spacing or encoding" {
  with_shop(() => {
    for name in ["silk", "Silk ", " SILK"] { expect is_name_taken(post_paper(name)) }
    for name in ["Silk 150", "Press", " Crème "] { expect post_paper(name).status() == 201 }
    for name in ["CRÈME", "Cre\u{300}me"] { expect is_name_taken(post_paper(name)) }
    expect post_paper("Creme").status() == 201
    expect names_at("/papers") == ["Board", "Silk", "Silk 150", "Press", " Crème ", "Creme"]
  })
}

test "a machine can take another spelling of its own name, but not of another's" {
  with_shop(() => {
    expect is_name_taken(admin().post("/machines", machine_json("press ", 0, "0")))
    path = "/machines/2"  // It's the folder.
    before = admin().get("/machines").body
    expect is_name_taken(admin().put(path, machine_json("PRESS", 0, "0")))
    expect admin().get("/machines").body == before

    expect admin().put(path, machine_json("FOLDER", 20, "1")).status() == 200
    expect admin().put(path, machine_json("Folder 2", 20, "1")).status() == 200
    expect admin().post("/machines", machine_json("folder", 20, "1")).status() == 201
    expect admin().put("/machines/9", machine_json("Press", 0, "0")).status() == 404
  })
}

test "of eight spellings of a paper that are added at once, one is kept" {
  with_shop(() => {
    names: List<Text> = ["Matt", "matt", "MATT", "mAtt", "Matt ", " Matt", "matt ", " MATT "]
    replies = tasks.map_index(names.size, at => post_paper(names[at]))
    expect replies.count(is_name_taken) == 7
    kept = replies.find_where(reply => reply.status() == 201) else panic("one is added")
    expect names_at("/papers") == ["Board", "Silk", names[kept]]
  })
}

// ## Twins

// A shop from when names were compared exactly. "Press" has learned 200 and 4% on "Silk".
const shop_with_twins: Sql = """
  insert into paper (name) values ('Silk'), ('Silk ');
  insert into machine (name, setup, running_percent) values ('Press', 100, 2), ('press', 100, 2);
  insert into job (name, quantity, layout) values ('Flyers', 1000,
    '\{"sections": [\{"name": "text", "paper_id": 1, "per_book": 1,
      "steps": [\{"machine_id": 1, "cut_into": 1}]}]}');
  insert into entry (job_id, section, sheets, recorded_by)
  values (1, 'text', 1120, 1), (1, 'text', 120, 1);
  insert into entry (job_id, step, good, spoiled, ends_run, recorded_by)
  values (1, 1, 1000, 240, true, 1);
  insert into run values (3, 1, 1, 1, 1000, 240)
  """

fn with_twins(scene: fn()) { with_old_database(shop_with_twins, scene) }

test "twins that were stored already stay apart, and each machine's loss can still be changed" {
  with_twins(() => {
    expect names_at("/papers") == ["Silk", "Silk "] and names_at("/machines") == ["Press", "press"]
    expect admin().get("/jobs/1").text_at("status") == "complete"
    on_twin = flyer.replace(`"paper_id": 1`, `"paper_id": 2`)
    expect sheets_for(5000) == 5400 and estimate(5000, on_twin).int_at("sections.0.sheets") == 5200
    expect is_name_taken(post_paper("SILK"))

    for (id, name) in [(2, "press"), (1, "Press")] {
      expect admin().put("/machines/{id}", machine_json(name, 50, "1")).status() == 200
      expect is_name_taken(admin().put("/machines/{id}", machine_json("PRESS", 0, "0")))
      expect loss_of(id, 2) == "50, 1.0000, starting, 0"
    }
  })
}

test "of machines that are added and renamed at once, only one gets a name" {
  set_time_limit(5m)
  with_twins(() => {
    replies = simulate(only: [], () => tasks.map_index(4, at => match at {
      0 => admin().put("/machines/1", machine_json("Folder", 0, "0"))
      1 => admin().put("/machines/2", machine_json("folder", 0, "0"))
      2 => admin().post("/machines", machine_json("FOLDER", 0, "0"))
      else => admin().post("/machines", machine_json("Folder ", 0, "0"))
    }))

    expect replies.count(is_name_taken) == 3
    expect names_at("/machines").count(name => name.trim().lower_ascii() == "folder") == 1
  })
}

test "changing a twin's loss while it's renamed can't give it its old name back" {
  set_time_limit(5m)
  with_twins(() => {
    names = each(["Folder", "press"], ["press", "Folder"])
    _ = simulate(only: [], () => tasks.map_index(2, at => {
      admin().put("/machines/2", machine_json(names[at], 0, "0"))
    }))

    expect names_at("/machines") == ["Press", "Folder"]
  })
}

// ## Drawn requests

// Each row is one name. They're written by hand, so as to share nothing with the code.
const spellings: List<List<Text>> = [
  ["Press", "press", "PRESS", " Press "],
  ["Silk", "Silk ", "silk", "\u{a0}SILK\u{3000}"],
  ["Crème", " Crème ", "CRÈME", "Cre\u{300}me"],
  ["Creme", "creme", "CREME ", " cReme"],
  ["Cre me", "cre me", "CRE ME", " Cre me "],
]

type NameRow = Int where 0 <= it <= 4
type Spelling = Int where 0 <= it <= 3
type MachinePick = Int where 0 <= it <= 25

// `rename` picks among the machines that there are.
type Naming = add_paper | add_machine | rename(machine: MachinePick)

fn expect_unless_taken(is_taken: Bool, status: Int, send: fn() -> Reply) {
  before = test_db.read_rows()
  reply = send()
  if is_taken {
    expect is_name_taken(reply) and test_db.read_rows() == before
  } else {
    expect reply.status() == status
  }
}

test "a name is refused exactly when it's new to its owner, and another of its kind has it" (
  requests: [(Naming, NameRow, Spelling); 16],
) {
  set_time_limit(5m)
  with_twins(() => {
    var papers = names_at("/papers"), machines = names_at("/machines")
    for (naming, row, spelling) in requests {
      name = spellings[row][spelling]
      match naming {
        :add_paper => {
          is_taken = papers.any(other => spellings[row].has(other))
          expect_unless_taken(is_taken, 201, () => post_paper(name))
          if not is_taken { papers.push(name) }
        }
        :add_machine => {
          is_taken = machines.any(other => spellings[row].has(other))
          expect_unless_taken(
            is_taken,
            201,
            () => admin().post("/machines", machine_json(name, 0, "0")),
          )
          if not is_taken { machines.push(name) }
        }
        :rename(machine) => {
          at = machine % machines.size
          path = "/machines/{admin().get("/machines").int_at("items.{at}.id")}"
          is_taken = name != machines[at]
            and machines.any(other => other != machines[at] and spellings[row].has(other))
          expect_unless_taken(is_taken, 200, () => admin().put(path, machine_json(name, 0, "0")))
          if not is_taken { machines[at] = name }
        }
      }

      expect names_at("/papers") == papers and names_at("/machines") == machines
    }
  })
}
