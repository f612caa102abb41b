#!/usr/bin/env python3
"""Runs the built server on the largest job that it allows, and races two copies of it."""
import json
import os
import subprocess
import time
import urllib.error
import urllib.request
from concurrent.futures import ThreadPoolExecutor

TOKEN = "the-admin-token-for-this-script"
PORTS = [int(os.environ["PORT"]), int(os.environ["PORT"]) + 1]
MOST = 100_000_000


def call(method, path, body=None, port=PORTS[0]):
    request = urllib.request.Request(
        f"http://127.0.0.1:{port}{path}",
        method=method,
        data=None if body is None else json.dumps(body).encode(),
        headers={"authorization": f"Bearer {TOKEN}", "content-type": "application/json"},
    )
    try:
        with urllib.request.urlopen(request, timeout=60) as reply:
            return reply.status, json.loads(reply.read() or "null")
    except urllib.error.HTTPError as refusal:
        return refusal.code, json.loads(refusal.read())


def ok(method, path, body=None):
    status, reply = call(method, path, body)
    assert status in (200, 201, 204), (method, path, status, reply)
    return reply


def wait_until_up(port):
    for _ in range(600):
        try:
            urllib.request.urlopen(f"http://127.0.0.1:{port}/healthz", timeout=5).close()
            return
        except OSError:
            time.sleep(0.1)
    raise SystemExit("the server didn't start")


def run_sql(statements):
    subprocess.run(["psql", "-q", os.environ["DATABASE_URL"], "-c", statements], check=True)


def add_machine(name, setup, percent):
    loss = {"setup": setup, "running_percent": percent}
    return ok("POST", "/machines", {"name": name, "starting_loss": loss})["id"]


def add_paper(name):
    return ok("POST", "/papers", {"name": name})["id"]


def assert_same_in_a_crowd(crowd):
    """Takes (callers, method, path, body). Each gets the reply that a lone caller does."""
    expected = []
    for callers, *request in crowd:
        expected += [(request, ok(*request))] * callers

    with ThreadPoolExecutor(len(expected)) as pool:
        assert all(pool.map(lambda pair: ok(*pair[0]) == pair[1], expected))


def test_largest_job():
    machines = [add_machine(f"machine {n}", 100, 1) for n in range(10)]
    steps = [{"machine_id": machine, "cut_into": 1} for machine in machines]
    sections = [
        {"name": f"{n:03}" + "é" * 97, "paper_id": add_paper(f"paper {n}"), "steps": steps}
        for n in range(100)
    ]
    order = {
        "quantity": 80_000_000,
        "sections": sections,
        "binding": {"paper_id": sections[0]["paper_id"], "steps": steps},
    }

    sheets = order["quantity"]
    for _ in range(20):
        sheets += 100 + -(-sheets // 100)
    assert [s["sheets"] for s in ok("POST", "/estimates", order)["sections"]] == [sheets] * 100

    assert call("POST", "/estimates", {**order, "safety": 100})[1]["code"] == "too_many_sheets"
    safe_order = {**order, "quantity": 77_000_000, "safety": 100}
    sheets = safe_order["quantity"]
    for _ in range(20):
        sheets += 125 + -(-sheets // 80)
    assert [s["sheets"] for s in ok("POST", "/estimates", safe_order)["sections"]] == [sheets] * 100

    job = ok("POST", "/jobs", {"name": "largest", **order})
    assert job["expected"] == order["quantity"] and job["binding"][-1]["step"] == 1010
    pallet = {"step": 991, "good": 0, "spoiled": 107}
    recorded = ok("POST", f"/jobs/{job['id']}/pallets", pallet)
    [shortage] = recorded["job"]["shortages"]
    assert (shortage["section"], shortage["sheets"]) == (sections[99]["name"], 7)

    # Sending these one at a time would take minutes. They leave room for one more entry: every
    # press makes a pallet, and then every later machine ends 21 or 22 runs of various lengths.
    fill = f"""
        insert into entry (job_id, step, good, spoiled, ends_run, recorded_by)
        select {job["id"]}, section * 10 + 1, 50000000, 0, false, 1
        from generate_series(0, 99) section;
        insert into entry (job_id, step, good, spoiled, ends_run, recorded_by)
        select {job["id"]}, section * 10 + step, (12 - step) * run * 1000, 50 + (12 - step) * run * 5,
          true, 1
        from generate_series(0, 99) section, generate_series(2, 10) step, generate_series(1, 22) run
        order by section, step, run limit 19798
    """
    run_sql(fill)

    path = f"/jobs/{job['id']}"
    last = ok("POST", f"{path}/paper", {"section": sections[0]["name"], "sheets": 1})["entry_id"]
    assert call("POST", f"{path}/pallets", pallet)[1]["code"] == "too_many_entries"
    ok("PUT", f"{path}/paper/{last}", {"section": sections[0]["name"], "sheets": 2})
    ok("PUT", f"{path}/pallets/{recorded['entry_id']}", {**pallet, "ends_run": False})
    assert ok("GET", f"/machines/{machines[1]}/losses/{sections[0]['paper_id']}") == {
        "loss": {"setup": 50, "running_percent": 0.5},
        "basis": "fitted",
        "runs": 22,
        "margin_percent": 0,
    }

    ok("POST", f"{path}/close")
    ok("POST", f"{path}/reopen")
    assert ok("GET", path)["status"] == "enough"
    assert len(ok("GET", f"{path}/entries")["items"]) == 100
    safer = ok("PUT", f"{path}/safety", {"safety": 100})
    assert safer["status"] == "enough" and safer["safety"] == 100

    # This fills a page of the list with jobs that have all the entries they may.
    for _ in range(19):
        other = ok("POST", "/jobs", {"name": "as large", **safe_order})["id"]
        run_sql(f"""
            insert into entry (job_id, section, sheets, recorded_by)
            select {other}, '{sections[99]["name"]}', 1, 1 from generate_series(1, 19900)
        """)

    assert len(ok("GET", "/jobs")["items"]) == 20
    assert_same_in_a_crowd(
        [
            (16, "GET", "/jobs"),
            (4, "GET", path),
            (4, "POST", "/estimates", order),
            (4, "POST", "/estimates", safe_order),
            (4, "PUT", f"{path}/safety", {"safety": 100}),
            (4, "PUT", f"{path}/paper/{last}", {"section": sections[0]["name"], "sheets": 2}),
            (4, "POST", f"{path}/reopen"),
        ]
    )


def test_small_order_of_the_largest_layout():
    steps = [{"machine_id": add_machine(f"flawless {n}", 0, 0)} for n in range(10)]
    sections = [
        {"name": f"{n}", "paper_id": add_paper(f"stock {n}"), "per_book": 1000, "steps": steps}
        for n in range(100)
    ]
    order = {
        "quantity": 250,
        "safety": 100,
        "sections": sections,
        "binding": {"paper_id": sections[0]["paper_id"], "steps": steps},
    }

    estimate = ok("POST", "/estimates", order)
    assert [(p["sheets"], p["spare"]) for p in estimate["papers"]] == [(250_010, 10)] * 100
    job = ok("POST", "/jobs", {"name": "small", **order})
    assert [s["sheets"] for s in job["sections"]] == [250_010] * 100


def test_most_cuts_and_worst_losses():
    machine, paper = add_machine("wrecker", 1, 100), add_paper("tissue")
    steps = [{"machine_id": machine, "cut_into": 1000}] + [{"machine_id": machine}] * 9
    order = {
        "quantity": 1,
        "sections": [{"name": "all", "paper_id": paper, "per_book": 1000, "steps": steps}],
        "binding": {"paper_id": paper, "steps": steps},
    }

    path = f"/jobs/{ok('POST', '/jobs', {'name': 'wreck', **order})['id']}"
    ok("POST", f"{path}/paper", {"section": "all", "sheets": MOST})
    wreck = {"step": 1, "good": 1, "spoiled": MOST, "ends_run": True}
    [shortage] = ok("POST", f"{path}/pallets", wreck)["job"]["shortages"]
    assert shortage == {"section": "all", "sheets": None, "enough_for": 0}
    [top_up] = ok("PUT", f"{path}/safety", {"safety": 100})["top_ups"]
    assert top_up == {"section": "all", "sheets": None}
    assert call("POST", "/estimates", order)[1]["code"] == "too_many_sheets"


def test_two_copies_share_one_job():
    steps = [{"machine_id": add_machine("press", 0, 0)}]
    sections = [{"name": "flyer", "paper_id": add_paper("bond"), "steps": steps}]
    job = ok("POST", "/jobs", {"name": "raced", "quantity": 1000, "sections": sections})
    path = f"/jobs/{job['id']}"

    def report(n):
        return call("POST", f"{path}/pallets", {"step": 1, "good": 10, "spoiled": 0}, PORTS[n % 2])[0]

    with ThreadPoolExecutor(12) as pool:
        statuses = sorted(pool.map(report, range(150)))
    assert statuses == [201] * 100 + [409] * 50, statuses
    assert ok("GET", path)["finished"] == 1000


def test_two_copies_share_many_names():
    run_sql("""
        insert into paper (name) select repeat('É', 90) || n from generate_series(1, 10000) n;
        insert into machine (name, setup, running_percent)
        select repeat('É', 90) || n, 0, 0 from generate_series(1, 10000) n
    """)
    loss = {"starting_loss": {"setup": 0, "running_percent": 0}}
    renamed = [add_machine(f"folder {n}", 0, 0) for n in range(6)]

    for requests in [
        [("POST", "/papers", {})] * 12,
        [("POST", "/machines", loss)] * 6 + [("PUT", f"/machines/{id}", loss) for id in renamed],
    ]:

        def ask(n):
            method, path, body = requests[n]
            name = "É" * n + "é" * (100 - n)
            return call(method, path, {**body, "name": name}, PORTS[n % 2])[1].get("code", "given")

        with ThreadPoolExecutor(12) as pool:
            answers = sorted(pool.map(ask, range(12)))
        assert answers == ["given"] + ["name_taken"] * 11, answers


servers = [
    subprocess.Popen(
        [os.environ["PROGRAM"]], env={**os.environ, "PORT": str(port), "ADMIN_TOKEN": TOKEN}
    )
    for port in PORTS
]
try:
    for port in PORTS:
        wait_until_up(port)
    test_largest_job()
    test_small_order_of_the_largest_layout()
    test_most_cuts_and_worst_losses()
    test_two_copies_share_one_job()
    test_two_copies_share_many_names()
finally:
    for server in servers:
        server.terminate()
        server.wait()
