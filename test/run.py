#!/usr/bin/env python3
"""Runs the built server on a real socket, with the largest requests and replies that it allows."""
import json
import os
import random
import socket
import subprocess
import time
from datetime import datetime, timedelta, timezone

PORT = int(os.environ["PORT"])
COMMAND = [os.environ["PROGRAM"], "--listen", f"127.0.0.1:{PORT}", "--config", "job.json"]
MAX_LOADS = 500
MAX_TIPPED = 10_000
LARGEST_JOB = {
    "kg_per_m": 100_000,
    "min_m_per_min": 0.01,
    "max_m_per_min": 100,
    "cooling": [{"minutes": m, "celsius_lost": m // 10} for m in range(1441)],
    "min_celsius": 130,
    "reserve_kg": 1,
    "stale_after_s": 3600,
}


def write_config(**changes):
    with open("job.json", "w") as file:
        json.dump(LARGEST_JOB | changes, file)


def ask(**request):
    with socket.socket(socket.AF_INET, socket.SOCK_DGRAM) as client:
        client.settimeout(10)
        client.sendto(json.dumps(request).encode(), ("127.0.0.1", PORT))
        return json.loads(client.recv(65_536))


def from_now(seconds=0):
    return (datetime.now(timezone.utc) + timedelta(seconds=seconds)).isoformat()


def load_id(number):
    return f"{number:032}"


def report_load(number, due_s, kg=100_000, celsius=400, **more):
    return ask(
        type="load", load=load_id(number), at=from_now(),
        kg=kg, celsius=celsius, arrival=from_now(due_s), **more,
    )


def report_hopper(tipped=(), ahead_s=0, **more):
    ids = [load_id(n) for n in tipped]
    return ask(type="hopper", at=from_now(ahead_s), kg=100_000, tipped=ids, **more)


def check_bad_config(name, value):
    write_config(**{"reserve_kg": 2000, name: value})
    run = subprocess.run(COMMAND, capture_output=True, text=True, timeout=10)
    assert run.returncode == 2 and name in run.stderr, run


def check_largest_convoy():
    for first in range(1000, 1000 + MAX_TIPPED, 200):
        assert report_hopper(range(first, first + 200))["status"] == "no_load_coming"

    # A metre's worth every 160 s is 0.375 metres a minute.
    for number in range(MAX_LOADS):
        assert report_load(number, 160 * number + 60)["status"] == "recorded"
    assert report_load(MAX_LOADS, 60)["reason"] == "full"

    started = time.monotonic()
    advice = report_hopper()
    print(f"advice on {MAX_LOADS} loads took {(time.monotonic() - started) * 1000:.1f} ms")
    assert advice["m_per_min"] == 0.37 and len(advice["counted"]) == MAX_LOADS, advice
    advice = report_hopper(limit_m_per_min=0.2)
    assert advice["m_per_min"] == 0.2 and len(advice["counted"]) == MAX_LOADS, advice

    # The longest reply excludes every load, for the reason with the longest name.
    for number in range(MAX_LOADS):
        assert report_load(number, 90_000)["status"] == "recorded"
    assert report_hopper()["excluded"] == [
        {"load": load_id(number), "reason": "past_cooling_table"} for number in range(MAX_LOADS)
    ]

    # Of all these overdue loads, the last to report was due last.
    for number in range(MAX_LOADS):
        assert report_load(number, -5)["status"] == "recorded"
    message = report_hopper()["message"]
    assert message.count("overdue") == 1 and load_id(MAX_LOADS - 1) in message, message

    # The most mix on site has every truck waiting. A reading that's dated ahead has no age to
    # allow for, so the total is exact.
    for number in range(MAX_LOADS):
        assert report_load(number, 90_000, waiting=True)["status"] == "recorded"
    advice = ask(type="hopper", at=from_now(4), kg=100_000)
    assert advice["on_site_kg"] == (MAX_LOADS + 1) * 100_000, advice
    assert advice["status"] == "no_load_coming" and len(advice["counted"]) == MAX_LOADS, advice


def planned_advice(status, **more):
    started = time.monotonic()
    advice = report_hopper(**more)
    took = time.monotonic() - started
    print(f"planning {MAX_LOADS} loads took {took * 1000:.1f} ms, for {status}")
    assert took < 1 and advice["status"] == status, (took, advice["status"])
    assert len(advice["counted"]) + len(advice["excluded"]) == MAX_LOADS, advice
    return advice


# In each of these, all 10,000 speeds have to be planned.
def check_largest_queue():
    # Every load ties, and gets a turn. That makes the longest reply.
    for number in range(MAX_LOADS):
        assert report_load(number, 0, kg=100, waiting=True)["status"] == "recorded"
    advice = planned_advice("no_load_coming")
    assert [tip["load"] for tip in advice["queue"]] == [load_id(n) for n in range(MAX_LOADS)]

    # Loads come in no order of urgency, and the last comes too late for any speed.
    dice = random.Random(1)
    for number in range(1, MAX_LOADS):
        due_s, kg, celsius = dice.randint(30, 600), dice.randint(1, 200), dice.randint(140, 270)
        assert report_load(number, due_s, kg, celsius)["status"] == "recorded"
    assert report_load(0, 86_000)["status"] == "recorded"
    planned_advice("runs_dry")
    planned_advice("runs_dry", limit_m_per_min=99.99)


# Each truck's mix is hot enough for nine minutes, so every speed loses some of them.
def check_largest_queue_with_limit():
    for number in range(MAX_LOADS):
        assert report_load(number, 0, celsius=130, waiting=True)["status"] == "recorded"

    # The reading is so old that the hopper may be empty by now.
    assert "soonest tip is now" in planned_advice("no_load_coming", ahead_s=-60)["message"]

    # At the limit, a truck tips every 6 s, which saves 89. The slowest speed that saves as many
    # depends on how long the reports took to send, and has the last tip just in time.
    advice = planned_advice("no_load_coming", limit_m_per_min=50)
    assert 49.9 < advice["m_per_min"] < 50 and len(advice["queue"]) == 89, advice["m_per_min"]
    assert advice["queue"][-1]["tip_in_s"] > 534 and "limit" in advice["message"], advice["message"]

    # Most speeds run dry before this load comes, so the search above the limit has to plan them all.
    assert report_load(0, 570)["status"] == "recorded"
    advice = planned_advice("keeps_reserve", limit_m_per_min=0.4, ahead_s=4)
    assert advice["m_per_min"] == 0.4 and "limit" in advice["message"], advice


def check_server(check, **changes):
    write_config(**changes)
    with subprocess.Popen(COMMAND, stdout=subprocess.PIPE, text=True) as server:
        try:
            assert server.stdout.readline() == f"listening on 127.0.0.1:{PORT}\n"
            check()
            server.terminate()
            assert server.wait(10) == 0
        finally:
            server.kill()


check_bad_config("cooling", [])
for rows in [[(20, 2), (60, 42)], [(10, 4), (20, 9.1)], [(60, 6), (61, 9)], [(20, 2), (10, 3)]]:
    check_bad_config("cooling", [{"minutes": m, "celsius_lost": c} for m, c in [(0, 0)] + rows])
for bad in [1999, 100_001, 4000.5, "4000", None]:
    check_bad_config("tip_at_kg", bad)
check_server(check_largest_convoy)
check_server(check_largest_queue, kg_per_m=20_000, reserve_kg=2000, tip_at_kg=2000)
check_server(check_largest_queue, kg_per_m=20_000, tip_at_kg=100_000)
check_server(check_largest_queue_with_limit, kg_per_m=20_000, reserve_kg=2000, tip_at_kg=2000)
