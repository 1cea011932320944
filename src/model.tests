// Compares the server with a slow, plain model of SPEC.md and NOTES.md, for the example job. The
// model shares no code with the server, and has to stay that way.
import ./convoy { Convoy }
import ./samples
import ./traffic { Datagram, Load, Message, Outcome, Summary, Truck }

// How old a report is when it's first sent.
table Age        | span: Duration {
  new            | 0s
  recent         | 1500us
  delayed        | 30s
  slightly_ahead | -5s
  barely_fresh   | 120s
  stale          | 120s + 1us
  ahead          | -5s - 1us
  barely_kept    | 2h
  ancient        | 2h + 1us
}

table Pause  | span: Duration {
  moment     | 1us
  short      | 30s
  fresh      | 120s
  hours      | 2h
  half_shift | 6h
  set_back   | -10s
}

type Step = send(Message) | send_aged(Message, Age) | resend(u8) | pause(Pause)
type Steps = List<Step> where it.size <= 60

data Heard { at: Moment, load: Load }

// The model keeps all that it has accepted, and works out what's current each time that it's asked.
type Model {
  loads: List<Heard> = [],
  readings: List<(Moment, Int)> = [],
  tips: List<(Truck, Moment)> = [],
}

fn Model.newest(self, truck: Truck) -> Heard? {
  @loads.filter(heard => heard.load.truck == truck).max_by(heard => heard.at)
}

fn is_about(tip: (Truck, Moment), heard: Heard) -> Bool {
  tip.0 == heard.load.truck and heard.at <= tip.1 + 12h
}

fn Model.hear(edit self, datagram: Datagram, now: Moment) -> Outcome {
  @loads.retain(heard => now - heard.at <= 2h)
  @tips.retain(((_, named_at)) => now - named_at <= 14h)
  match datagram.message {
    :load(sent) => {
      load = Load { ..sent, waiting: sent.waiting else false }
      @hear_truck(Heard { at: datagram.at, load }, now)
    }
    :hopper(weight, tipped) => @hear_paver(datagram.at, weight.kg, tipped, now)
  }
}

fn Model.hear_truck(edit self, heard: Heard, now: Moment) -> Outcome {
  if @tips.any(tip => is_about(tip, heard)) { return :ack("tipped") }
  if heard.at > now + 5s { return :refused("future_dated") }
  if heard.at < now - 2h { return :refused("too_old") }
  if @newest(heard.load.truck) is some(held) {
    if held == heard { return :ack("duplicate") }
    if held.at > heard.at { return :ack("superseded") }
    if held.at == heard.at { return :refused("conflict") }
  }

  @loads.push(heard)
  :ack("recorded")
}

fn Model.hear_paver(edit self, at: Moment, kg: Int, tipped: Truck?, now: Moment) -> Outcome {
  if at > now + 5s { return :refused("future_dated") }

  var newest = @readings.max_by(((read_at, _)) => read_at) else (at, kg)
  if newest.0 == at and newest.1 != kg { return :refused("conflict") }
  if newest.0 < at { newest = (at, kg) }
  @readings.push(newest)
  if tipped is some(truck) {
    @loads.retain(heard => not is_about((truck, at), heard))
    @tips.push((truck, at))
  }

  if newest.0 < now - 120s { return :refused("stale_reading") }
  if newest.0 > now + 5s { return :refused("future_dated") }
  :advice(@advise(newest.1, max(now - newest.0, 0s), now))
}

fn fault(heard: Heard, now: Moment) -> Text? {
  trip = heard.load.trip.span
  if heard.at < now - 120s { return "stale" }
  if heard.at > now + 5s { return "future_dated" }

  is_here = heard.load.waiting == true
  if not is_here and (trip <= 0s or heard.at + trip <= now) { return "overdue" }

  cooling = if is_here { now - heard.at } else { trip }
  if cooling > 60m { return "past_cooling_table" }

  // A degree is lost every 75 s for ten minutes, and then every two minutes.
  spare = heard.load.heat.celsius - 130
  hot_for = if spare <= 8 { 75s * spare } else { 10m + 2m * (spare - 8) }
  if cooling > hot_for { "too_cold" } else { none }
}

data Delivery { second: Int, kg: Int }

// Mix is counted in fifteenths of a kilogram, since one is laid in a second at 1 cm a minute.
fn lowest_level(kg: Int, deliveries: [Delivery], cm_per_min: Int) -> Int {
  var stock = kg * 15, lowest = stock
  for delivery in deliveries {
    lowest = min(lowest, stock - cm_per_min * delivery.second)
    stock += delivery.kg * 15
  }

  lowest
}

fn seconds_of_mix(kg: Int, deliveries: [Delivery], cm_per_min: Int) -> Int {
  var stock = kg * 15
  for delivery in deliveries {
    if stock <= cm_per_min * delivery.second { break }
    stock += delivery.kg * 15
  }

  stock / cm_per_min
}

fn Model.advise(self, hopper_kg: Int, reading_age: Duration, now: Moment) -> Summary {
  var kg = hopper_kg, deliveries = List<Delivery>()
  var counted = List<Text>(), excluded = List<(Text, Text)>()
  for truck in Truck.all {
    heard = @newest(truck) else continue
    if fault(heard, now) is some(reason) {
      excluded.push((truck.name, reason))
      continue
    }

    counted.push(truck.name)
    if heard.load.waiting == true {
      kg += heard.load.weight.kg
    } else {
      second = (heard.at + heard.load.trip.span - now).micros().ceil_div(1_000_000)
      deliveries.push(Delivery { second, kg: heard.load.weight.kg })
    }
  }

  // The top speed lays a kilogram in 15 ms.
  kg = max(kg - reading_age.micros().ceil_div(15_000), 0)
  deliveries.sort_by(delivery => delivery.second)

  var cm_per_min = if deliveries.is_empty() { 100 } else { 1000 }
  while cm_per_min > 100 and lowest_level(kg, deliveries, cm_per_min) < 2000 * 15 {
    cm_per_min -= 1
  }

  lowest = lowest_level(kg, deliveries, cm_per_min)
  status = if deliveries.is_empty() {
    "no_load_coming"
  } else if lowest >= 2000 * 15 {
    "keeps_reserve"
  } else if lowest > 0 {
    "below_reserve"
  } else {
    "runs_dry"
  }

  empty_in_s = seconds_of_mix(kg, deliveries, cm_per_min)
  Summary { status, cm_per_min, empty_in_s, on_site_kg: kg, counted, excluded }
}

test "every reply agrees with the model, as reports are repeated and time passes" (steps: Steps) {
  var convoy = Convoy(), model = Model {}, now = samples.noon, sent = List<Datagram>()
  for step in steps {
    datagram = match step {
      :send(message) => Datagram { at: now, message }
      :send_aged(message, age) => Datagram { at: now - age.span, message }
      :resend(pick) => sent.get(Int(pick) % max(sent.size, 1)) else continue
      :pause(pause) => {
        now += pause.span
        continue
      }
    }

    sent.push(datagram)
    expect traffic.deliver(edit convoy, datagram, now) == model.hear(datagram, now)

    // What would the paver be told now? It's asked of copies, so that asking changes nothing.
    var asked = copy convoy, asked_model = copy model
    question = Datagram { at: now - 1us, message: :hopper(:part, none) }
    expect traffic.deliver(edit asked, question, now) == asked_model.hear(question, now)
  }
}
