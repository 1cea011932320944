// Whole requests and replies on the example job, from a paver that may send a limit.
import json
import ./config { Config }
import ./convoy { Convoy }
import ./load { Report }
import ./protocol
import ./samples { due, job, noon }

// `limit` is that field's JSON, or none to leave it out.
fn hopper(limit: Str?, kg: Int = 10_000, at: Moment = noon, tipped: List<Text> = []) -> Text {
  report = json.object().put("type", "hopper").put("at", at).put("kg", kg).put("tipped", tipped)
  with_limit(report.finish(), limit)
}

fn with_limit(report: Str, limit: Str?) -> Text {
  value = limit else return report
  "{report.trim_suffix("}")},\"limit_m_per_min\":{value}}"
}

fn truck(report: Report) -> Text { `{"type":"load",` + json.encode(report).trim_prefix("\{") }

// The replies to these datagrams, which follow the trucks' reports.
fn replies(loads: [Report], datagrams: [Text], config: Config = job()) -> List<Text> {
  var convoy = Convoy(), found = List<Text>()
  for report in loads {
    _ = protocol.answer(config, edit convoy, truck(report), noon)
  }

  for datagram in datagrams {
    found.push(protocol.answer(config, edit convoy, datagram, noon) else panic("no reply"))
  }

  found
}

// A refusal's reason, or the advice's status, speed, `empty_in_s` and `on_site_kg`.
fn figures(reply: Str) -> Text {
  doc = json.parse(reply)
  if doc.at("type").text() == "refused" { return doc.at("reason").text() }

  numbers = ["m_per_min", "empty_in_s", "on_site_kg"].map(name => doc.at(name).json())
  "{doc.at("status").text()} {numbers.join(" ")}"
}

test "a bad limit is refused, and its report's tipped load still counts" {
  bad = each("0", "-1", "100.01", "3.005", `"3"`, "null", "true", "[3]")
  found = replies([due("A", 150, 300s)], [hopper(bad, tipped: ["A"]), hopper(none)])
  expect found.map(reply => figures(reply)) == ["malformed", "keeps_reserve 4.00 1125 10000"]
  expect found[0].contains("limit_m_per_min") and found[1].contains(`"counted":["A"]`)
}

test "a truck can't send a limit" {
  expect figures(replies([], [with_limit(truck(due("A", 150, 300s)), "3")])[0]) == "malformed"
}

test "reports of the same time conflict unless they have the same limit" {
  (first, second, expected) = each(
    (hopper("3"), hopper("2"), "conflict"),
    (hopper("3"), hopper(none), "conflict"),
    (hopper(none), hopper("100"), "conflict"),
    (hopper("0.01"), hopper("0.5"), "conflict"),
    (hopper("3"), hopper("3.00"), "no_load_coming 1.00 1500 10000"),
  )
  found = replies([], [first, second, first]).map(reply => figures(reply))
  expect found == ["no_load_coming 1.00 1500 10000", expected, "no_load_coming 1.00 1500 10000"]
}
