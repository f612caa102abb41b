// Starting the server. The tests of its routes are in src/scenes, with a file for each subject.
import server/scenarios { anonymous, run_command }

with main

test "the server doesn't start with an ADMIN_TOKEN of under 16 bytes" {
  Keys.put("ADMIN_TOKEN", "x".repeat(15).bytes)
  test_db.run(main, database.Migrations.steps, autostart: false, () => {
    ended = run_command("")
    expect ended.exit_code == 2 and ended.stderr.contains("ADMIN_TOKEN")
  })
}

test "with an ADMIN_TOKEN of 16 bytes the server starts, and tells anyone that it's up" {
  Keys.put("ADMIN_TOKEN", "x".repeat(16).bytes)
  with_server(() => { expect anonymous().get("/healthz").status() == 200 })
}
