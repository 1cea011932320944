// Generated datagrams, and their replies in a form that's easy to compare. Each field has just a
// few values, on both sides of the limits in NOTES.md, so that reports often meet and tie.
import json
import ./config { Config }
import ./convoy { Convoy }
import ./protocol
import ./samples

pub type Truck = a | b | c

// How long after its report a truck is due.
pub table Trip | span: Duration {
  medium       | 10m
  short        | 5m + 1us
  due          | 0s
  long         | 60m
  near         | 30s
  off_table    | 60m + 1us
  late         | -1m
}

pub table Heat | celsius: Int {
  hot          | 170
  warm         | 138
  cool         | 131
}

pub table Weight | kg: Int {
  full           | 20_000
  part           | 6000
  scrap          | 700
}

// The paver's limits run from under the example job's range to over it.
pub table Limit | cm_per_min: Int {
  curve         | 300
  rollers       | 149
  crawl         | 110
  brisk         | 400
  under_range   | 50
  over_range    | 1001
}

// If `waiting` is none, the report leaves that field out.
pub data Load { truck: Truck, trip: Trip, heat: Heat, weight: Weight, waiting: Bool? }
pub type Message = load(Load) | hopper(Weight, Truck?, Limit?)
pub data Datagram { at: Moment, message: Message }

pub fn Datagram.json(self) -> Text {
  dated = json.object().put("at", @at)
  match @message {
    :load(load) => {
      report = dated
        .put("type", "load")
        .put("load", load.truck.name)
        .put("kg", load.weight.kg)
        .put("celsius", load.heat.celsius)
        .put("arrival", @at + load.trip.span)
      if load.waiting is some(said) {
        report.put("waiting", said).finish()
      } else {
        report.finish()
      }
    }
    :hopper(weight, tipped, limit) => {
      ids: List<Text> = if tipped is some(truck) { [truck.name] } else { [] }
      report = dated.put("type", "hopper").put("kg", weight.kg).put("tipped", ids)
      if limit is some(sent) {
        report.decimal("limit_m_per_min", sent.cm_per_min, 2).finish()
      } else {
        report.finish()
      }
    }
  }
}

pub type Outcome = ack(Text) | refused(Text) | advice(Summary)

// `counted` and `excluded` are sorted, since their order isn't promised.
pub data Summary {
  status: Text,
  cm_per_min: Int,
  empty_in_s: Int,
  on_site_kg: Int,
  counted: List<Text>,
  excluded: List<(Text, Text)>,
  queue: List<Tip>?,
  // The rest are what the message says.
  soonest_tip_s: Int? = none,
  mentions_limit: Bool = false,
  named_overdue: List<Text> = [],
}

pub data Tip { load: Text, second: Int, tenths: Int }  // tenths of a degree

pub fn deliver(
  edit convoy: Convoy,
  datagram: Datagram,
  now: Moment,
  config: Config = samples.job(),
) -> Outcome {
  text = protocol.answer(config, edit convoy, datagram.json(), now) else panic("no reply")
  reply = json.parse(text)
  message = reply.at("message").opt_text() else ""
  match reply.at("type").text() {
    "ack" => :ack(reply.at("status").text())
    "refused" => :refused(reply.at("reason").text())
    else => :advice(Summary {
      status: reply.at("status").text(),
      cm_per_min: reply.at("m_per_min").decimal(0, 10_000, 2),
      empty_in_s: reply.at("empty_in_s").int(),
      on_site_kg: reply.at("on_site_kg").int(),
      counted: reply.at("counted").decode<List<Text>>().sorted(),
      excluded: reply.at("excluded")
        .list(f: entry => (entry.at("load").text(), entry.at("reason").text()))
        .sorted(),
      queue: reply.at("queue").opt_list(f: tip => Tip {
        load: tip.at("load").text(),
        second: tip.at("tip_in_s").int(),
        tenths: tip.at("celsius").decimal(0, 4000, 1),
      }),
      soonest_tip_s: soonest_tip_in(message),
      mentions_limit: message.contains("limit"),
      named_overdue: Truck.all
        .map(truck => Text(truck.name))
        .filter(id => message.contains("Load {id} is overdue")),
    })
  }
}

fn soonest_tip_in(message: Str) -> Int? {
  when = (try message.cut_text("soonest tip is ").1).cut('.').0
  if when == "now" { return 0 }
  when.trim_prefix("in ").trim_suffix(" s").to_int() else panic("the soonest tip has no time")
}

// A report that's made some time before the end, and reaches the server once or more. Each delay is
// in 255ths of the time that's left.
data Journey { message: Message, shifts_ago: Shifts, age: u8, delay: u8, repeats: Delays }
type Shifts = Int where 0 <= it <= 2
type Delays = List<u8> where it.size <= 3
type Journeys = List<Journey> where it.size <= 30

// Delivers each datagram at its time, and then asks twice at the end: with a reading that's too old
// to matter, and with a new one.
fn final_advice(deliveries: [(Moment, Datagram)], end: Moment) -> List<Outcome> {
  var convoy = Convoy()
  for (now, datagram) in deliveries.sorted_by(((now, _)) => now) {
    _ = deliver(edit convoy, datagram, now)
  }

  [
    deliver(edit convoy, Datagram { at: end - 24h, message: :hopper(:full, none, none) }, end),
    deliver(edit convoy, Datagram { at: end, message: :hopper(:part, none, none) }, end),
  ]
}

test "however any reports are delayed, repeated and reordered, the advice ends up the same" (
  journeys: Journeys,
) {
  end = samples.noon

  // The reports are made close together, or over so long that ids are reused.
  shift = each(0s, 12h)
  var prompt = List<(Moment, Datagram)>(), muddled = List<(Moment, Datagram)>()
  for n, journey in journeys {
    // Most of the last shift's are fresh at the end, and some are stale or forgotten. No two have
    // the same time, since the first of those to arrive would win.
    unit = if journey.age % 4 == 3 { 1m } else { 500ms }
    at = end - shift * journey.shifts_ago - unit * journey.age - 1us * (n + 1)
    datagram = Datagram { at, message: journey.message }
    prompt.push((at, datagram))
    for delay in journey.repeats + [journey.delay] {
      muddled.push((at + (end - at) * delay / 255, datagram))
    }
  }

  expect final_advice(muddled, end) == final_advice(prompt, end)
}
