// The shop's papers.
import error
import json { Json }
import server/db { Page, Tx }
import server/http { Created, SignedIn }
import server/owned
import server/verbs { Verbs }
import ./access { Estimator, Paper }
import ./names { Name }

pub fn add_routes(edit router: http.Router<Text>) {
  router.read("GET /papers", list_papers)
  router.change("POST /papers", add_paper)
}

type Paging = owned.Wanted<100>

fn list_papers(_: SignedIn<Text>, paging: Paging) -> Page<Paper> {
  db.page<Paper>(access.papers(), "id", paging.page())
}

data NewPaper is Json { name: Name }

fn add_paper(estimator: Estimator, edit tx: Tx, new: NewPaper) -> Created<Paper> {
  added = tx.execute_one<Paper>("""
    insert into {access.papers_to_edit(estimator)} (name) values ({new.name})
    on conflict (name) do nothing returning *
    """)
  Created(added else fail error.conflict("A paper has that name already.", code: "name_taken"))
}
