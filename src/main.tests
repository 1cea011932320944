// These tests run the real main on a simulated network and clock.
import json
import tasks
import server/scenarios { checkpoint, move_clock, send_sigterm, udp_connect_to, wait, write_bytes }
import ./samples

with scenarios

fn with_server(scenario: fn()) {
  scenarios.run(
    main,
    settings: ["--listen", "127.0.0.1:8090", "--config", "job.json"],
    files: [("job.json", samples.config_json.utf8_lossy())],
    scenario,
  )
}

// Sends a datagram, and returns the reply, which is empty if none came.
fn send(client: Str, datagram: Str) -> Text {
  udp_connect_to(client, 8090)
  write_bytes(client, datagram, 100ms).bytes().utf8_lossy()
}

fn field(reply: Str, name: Str) -> Text { json.parse(reply).at(name).text() }

// A report of 20 tonnes, dated now.
fn load_report(id: Str, due_in: Duration, celsius: Int = 150, waiting: Bool = false) -> Text {
  now = Clock.now()
  json.object()
    .put("type", "load")
    .put("load", id)
    .put("at", "{now}")
    .put("kg", 20_000)
    .put("celsius", celsius)
    .put("arrival", "{now + due_in}")
    .put("waiting", waiting)
    .finish()
}

fn hopper_report(kg: Int, tipped: List<Text> = []) -> Text {
  json.object()
    .put("type", "hopper")
    .put("at", "{Clock.now()}")
    .put("kg", kg)
    .put("tipped", tipped)
    .finish()
}

test "a load counts until its truck goes quiet, and a duplicate doesn't revive it" {
  with_server(() => {
    report = load_report("A", 10m)
    _ = send("truck", report)
    _ = send("other truck", load_report("B", 5m, celsius: 131))
    advice = send("paver", hopper_report(10_000))
    expect field(advice, "message") == "Pave at 2.00 m/min."
    expect advice.contains(`"counted":["A"],"excluded":[{"load":"B","reason":"too_cold"}]`)

    wait(121s)
    expect field(send("truck", report), "status") == "duplicate"
    later = send("paver", hopper_report(9000))
    expect field(later, "status") == "no_load_coming"
    expect later.contains(`{"load":"A","reason":"stale"}`)

    _ = send("truck", load_report("A", 8m))
    expect field(send("paver", hopper_report(9000)), "status") == "keeps_reserve"
  })
}

test "copies of a report that arrive at once are recorded once" {
  with_server(() => {
    report = load_report("A", 10m)
    replies = simulate(only: [], () => tasks.map_index(3, n => send("radio-{n}", report)))
    expect replies.map(reply => field(reply, "status")).sorted()
      == ["duplicate", "duplicate", "recorded"]
  })
}

test "noise and oversized datagrams are ignored" {
  with_server(() => {
    report = load_report("A", 10m)
    expect send("truck", "hello") == ""
    expect send("truck", report.pad_end(8193)) == ""
    expect field(send("truck", report.pad_end(8192)), "status") == "recorded"
  })
}

test "the server stops promptly when it's told to" {
  with_server(() => {
    expect field(send("truck", load_report("A", 10m)), "status") == "recorded"
    since = checkpoint()
    send_sigterm()
    expect since.exit_codes() == [0] and checkpoint().at - since.at < 1000
  })
}

test "a tipped load's id stays used for a shift, and is free the next day" {
  with_server(() => {
    _ = send("paver", hopper_report(20_000, ["A"]))
    move_clock(11h)
    expect field(send("truck", load_report("A", 10m)), "status") == "tipped"
    move_clock(2h)
    expect field(send("truck", load_report("A", 10m)), "status") == "recorded"
  })
}

test "when trucks and the paver all send at once, the newest reports win and no load doubles" {
  with_server(() => {
    older = [load_report("A", 1m), load_report("B", 2m), hopper_report(3000)]
    wait(10s)
    newer = [load_report("A", 1m), load_report("B", 20m), hopper_report(22_000, ["A"])]
    sent = older[..] + newer + older + newer
    _ = simulate(only: [], () => tasks.map_index(sent.size, n => send("radio-{n}", sent[n])))

    wait(1s)  // The simulation may have left the server paused, which would age this reading.
    advice = send("paver", hopper_report(22_000))
    expect field(advice, "message") == "Pave at 2.50 m/min."
    expect advice.contains(`"counted":["B"],"excluded":[]`)
  })
}

test "a copy of yesterday's hopper report doesn't take away today's load with the same id" {
  with_server(() => {
    yesterday = hopper_report(22_000, ["A"])
    _ = send("paver", yesterday)
    move_clock(each(13h, 24h))
    expect field(send("truck", load_report("A", 10m)), "status") == "recorded"
    _ = send("paver", yesterday)

    expect send("paver", hopper_report(10_000)).contains(`"counted":["A"]`)
    expect field(send("truck", load_report("A", 9m)), "status") == "recorded"
  })
}

test "a copy of a hopper report doesn't keep an id in use for longer" {
  with_server(() => {
    report = hopper_report(22_000, ["A"])
    _ = send("paver", report)
    move_clock(11h)
    _ = send("paver", report)
    move_clock(2h)
    expect field(send("truck", load_report("A", 10m)), "status") == "recorded"
  })
}

test "a copy of a report that was answered with `tipped` doesn't bring its load back" {
  with_server(() => {
    _ = send("paver", hopper_report(22_000, ["A"]))
    move_clock(12h - 30s)
    report = load_report("A", 0s, waiting: true)
    expect field(send("truck", report), "status") == "tipped"
    move_clock(1m)
    _ = send("truck", report)
    expect send("paver", hopper_report(10_000)).contains(`"counted":[],"excluded":[]`)
  })
}

test "a truck that is stuck in traffic doesn't hide that the hopper will run dry" {
  with_server(() => {
    _ = send("other truck", load_report("B", 10m))
    expect field(send("truck", load_report("A", -1m)), "status") == "recorded"

    advice = send("paver", hopper_report(3000))
    expect field(advice, "status") == "runs_dry"
    expect advice.contains(`"on_site_kg":3000,"counted":["B"]`)
    expect advice.contains(`"excluded":[{"load":"A","reason":"overdue"}]`)
  })
}
