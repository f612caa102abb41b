// Learns how many sheets a print shop's machines spoil, and works out the paper that a job needs.
// Any number of copies can share the database. NOTES.md lists the rules that must always hold.

import cores
import keys
import settings
import system
import server/config
import server/db { Db, Tx }
import server/http
import ./access { Caller, Role }
import ./accounts
import ./catalog
import ./database
import ./entries
import ./estimates
import ./job_store
import ./job_views
import ./jobs
import ./losses

// Only these handlers write entries. Each claims to lock the job first and settle it afterward,
// except `start_job`, whose job has no runs, and which nobody else can see yet.
claim never uses job_store.add_pallet except [entries.add_pallet]
claim never uses job_store.add_paper except [entries.add_paper, jobs.start_job]
claim never uses job_store.correct_pallet except [entries.correct_pallet]
claim never uses job_store.correct_paper except [entries.correct_paper]

// A job's runs are only stored under its lock, and from its latest replay since that was taken.
claim before losses.learn(_, job_id, progress) inside db.change {
  (any job_store.lock(_, _) returned locked { locked.id.value == job_id })
    and (after job_store.lock returned _ { job_store.replay returned _ })
    and last job_store.replay(_, job) returned replayed
    and job.id.value == job_id
    and identical(replayed, progress)
}

// Each route forecasts a job from its own latest replay, and the losses that were read last.
claim before job_views.outlook(job, progress, learned) inside db.change, db.snapshot {
  last job_store.replay(_, replayed_job) returned replayed
    and replayed_job == job
    and identical(replayed, progress)
    and last losses.load returned loaded
    and identical(loaded, learned)
}

// Papers and machines are only written under the lock on names, which is taken before any is read.
claim before access.papers_to_edit(_) inside db.change { catalog.lock_names returned _ }
claim before access.machines_to_edit(_) inside db.change { catalog.lock_names returned _ }
claim before catalog.is_taken(_, _, _) inside db.change { catalog.lock_names returned _ }

fn add_routes(edit router: http.Router<Caller>) {
  accounts.add_routes(edit router)
  catalog.add_routes(edit router)
  estimates.add_routes(edit router)
  jobs.add_routes(edit router)
  entries.add_routes(edit router)
  router.health("/healthz", () => true)
}

// HOSTS lists the names that the server answers to, and DATABASE_URL names the database.
fn main() {
  system.private_file_modes()  // so that this machine's other users can't read what it saves
  host = settings.host("HOST") else "127.0.0.1"
  port = settings.port("PORT") else 8080
  admin_token = Keys.get("ADMIN_TOKEN") else fail config.invalid("ADMIN_TOKEN", "it isn't set")
  if not keys.has_min_size(admin_token, 16) {
    fail config.invalid("ADMIN_TOKEN", "it's under 16 bytes, so it could be guessed")
  }

  // Replaying a page of the largest jobs takes about a second, which is over the default for `cpu`.
  http_config = http.Config { max_body: 256 << 10, cpu: 5s, staff_role: Int(Role.estimator) }

  // Check the settings first, since a migration can't be undone.
  http_config.validate(host)

  // A job's own lock keeps its entries consistent (job_store.lock), so jobs don't hold each other
  // up.
  var opened = db.open_from_settings(db.all_read_committed())
  opened.migrate<database.Migrations>()

  cores.each(config.core_count(port), _ => {
    with Db = opened {
      http.serve(
        host,
        port,
        http_config,
        request => access.sign_in(request, admin_token),
        http.json_errors,
        add_routes,
      )
    }
  })
}
