// The helpers for tests of whole requests and replies, which all happen at noon. A new case goes in
// the file for its subject:
// - protocol.tests, for the layout of the messages
// - report_cases.tests, for late, repeated and stale reports, and tipped loads
// - waiting_cases.tests, for trucks that are waiting or overdue
// - limit_cases.tests, for the paver's limit
// - queue_cases.tests, for a job with `tip_at_kg`
import json
import ./config { Config }
import ./convoy { Convoy }
import ./load { Report }
import ./protocol
import ./samples { noon }

// A truck's datagram. It leaves `waiting` out unless that's true.
pub fn truck(report: Report) -> Text {
  request = json.object()
    .put("type", "load")
    .put("load", report.load)
    .put("at", report.at)
    .put("kg", report.kg)
    .put("celsius", report.celsius)
    .put("arrival", report.arrival)
    .finish()
  if report.waiting { with_field(request, "waiting", "true") } else { request }
}

// The paver's datagram. `limit` is that field's JSON, or none to leave it out.
pub fn hopper(
  kg: Int = 10_000,
  at: Moment = noon,
  tipped: List<Text> = [],
  limit: Str? = none,
) -> Text {
  request = json.object().put("type", "hopper").put("at", at).put("kg", kg).put("tipped", tipped)
  with_field(request.finish(), "limit_m_per_min", limit)
}

// Adds a field, unless `value` is none. The value is raw JSON, so that a test can send a bad one.
pub fn with_field(request: Str, name: Str, value: Str?) -> Text {
  raw = value else return request
  "{request.trim_suffix("}")},\"{name}\":{raw}}"
}

// Sends the datagrams in turn to a fresh server, and returns the reply to each.
pub fn replies(config: Config, datagrams: [Text]) -> List<Text> {
  var convoy = Convoy(), found = List<Text>()
  for datagram in datagrams {
    found.push(protocol.answer(config, edit convoy, datagram, noon) else panic("no reply"))
  }

  found
}

// Reports the loads to a fresh server, then sends the datagrams, and returns the last reply.
pub fn reply_to(config: Config, loads: [Report], datagrams: List<Text> = [hopper()]) -> Text {
  sent = loads.map(report => truck(report)) + datagrams
  replies(config, sent).last() else panic("nothing was sent")
}

// A reply's status, or its reason if it's a refusal.
pub fn status(reply: Str) -> Text {
  doc = json.parse(reply)
  doc.at(if doc.at("type").text() == "refused" { "reason" } else { "status" }).text()
}

// The status of the reply to each of these datagrams.
pub fn statuses(config: Config, datagrams: [Text]) -> List<Text> {
  replies(config, datagrams).map(reply => status(reply))
}

// The status, and for advice, the speed, `empty_in_s` and `on_site_kg` too.
pub fn figures(reply: Str) -> Text {
  doc = json.parse(reply)
  if doc.at("type").text() != "advice" { return status(reply) }

  numbers = ["m_per_min", "empty_in_s", "on_site_kg"].map(name => doc.at(name).json())
  "{status(reply)} {numbers.join(" ")}"
}

pub fn message(reply: Str) -> Text { json.parse(reply).at("message").text() }

pub fn counted(reply: Str) -> List<Text> { json.parse(reply).at("counted").decode<List<Text>>() }

// Each excluded load with its reason, as in "A:stale".
pub fn excluded(reply: Str) -> List<Text> {
  json.parse(reply)
    .at("excluded")
    .list(f: entry => { "{entry.at("load").text()}:{entry.at("reason").text()}" })
}

// The turns in order, and then the excluded loads. Just the loads with turns have to be counted.
pub fn loads_in(reply: Str) -> Text {
  doc = json.parse(reply)
  queued = doc.at("queue").list(f: tip => tip.at("load").text())
  expect counted(reply).sorted() == queued.sorted()

  turns = doc.at("queue").list(f: tip => {
    "({tip.at("load").text()}, {tip.at("tip_in_s").int()}, {tip.at("celsius").json()})"
  })

  (turns + excluded(reply)).join(" ")
}
