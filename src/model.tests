// Compares the server with a slow, plain model of SPEC.md and NOTES.md, for the example job. The
// model shares no code with the server, and has to stay that way.
import ./config { Config }
import ./convoy { Convoy }
import ./samples
import ./traffic { Datagram, Heat, Limit, Load, Message, Outcome, Summary, Tip, Trip, Truck }

// How old a report is when it's first sent.
table Age        | span: Duration {
  new            | 0s
  recent         | 1500us
  barely_delayed | 1s
  delayed        | 30s
  slightly_ahead | -5s
  barely_fresh   | 120s
  stale          | 120s + 1us
  ahead          | -5s - 1us
  barely_kept    | 2h
  ancient        | 2h + 1us
}

table Pause  | span: Duration {
  moment     | 1us
  short      | 30s
  fresh      | 120s
  hours      | 2h
  half_shift | 6h
  set_back   | -10s
}

type Step = send(Message) | send_aged(Message, Age) | resend(u8) | pause(Pause)
type Steps = List<Step> where it.size <= 60

data Heard { at: Moment, load: Load }
data Reading { at: Moment, kg: Int, limit: Limit? }

// The model keeps all that it has accepted, and works out what's current each time that it's asked.
type Model {
  tip_at_kg: Int? = none,
  top_cm_per_min: Int = 1000,
  loads: List<Heard> = [],
  readings: List<Reading> = [],
  tips: List<(Truck, Moment)> = [],
}

fn Model.newest(self, truck: Truck) -> Heard? {
  @loads.filter(heard => heard.load.truck == truck).max_by(heard => heard.at)
}

fn is_about(tip: (Truck, Moment), heard: Heard) -> Bool {
  tip.0 == heard.load.truck and heard.at <= tip.1 + 12h
}

fn Model.hear(edit self, datagram: Datagram, now: Moment) -> Outcome {
  @loads.retain(heard => now - heard.at <= 2h)
  @tips.retain(((_, named_at)) => now - named_at <= 14h)
  match datagram.message {
    :load(sent) => {
      load = Load { ..sent, waiting: sent.waiting else false }
      @hear_truck(Heard { at: datagram.at, load }, now)
    }
    :hopper(weight, tipped, limit) =>
      @hear_paver(Reading { at: datagram.at, kg: weight.kg, limit }, tipped, now)
  }
}

fn Model.hear_truck(edit self, heard: Heard, now: Moment) -> Outcome {
  if @tips.any(tip => is_about(tip, heard)) { return :ack("tipped") }
  if heard.at > now + 5s { return :refused("future_dated") }
  if heard.at < now - 2h { return :refused("too_old") }
  if @newest(heard.load.truck) is some(held) {
    if held == heard { return :ack("duplicate") }
    if held.at > heard.at { return :ack("superseded") }
    if held.at == heard.at { return :refused("conflict") }
  }

  @loads.push(heard)
  :ack("recorded")
}

fn Model.hear_paver(edit self, sent: Reading, tipped: Truck?, now: Moment) -> Outcome {
  at = sent.at
  if at > now + 5s { return :refused("future_dated") }

  var newest = @readings.max_by(reading => reading.at) else sent
  if newest.at == at and newest != sent { return :refused("conflict") }
  if newest.at < at { newest = sent }
  @readings.push(newest)
  if tipped is some(truck) {
    @loads.retain(heard => not is_about((truck, at), heard))
    @tips.push((truck, at))
  }

  if newest.at < now - 120s { return :refused("stale_reading") }
  if newest.at > now + 5s { return :refused("future_dated") }
  :advice(@advise(newest, now))
}

fn fault(heard: Heard, now: Moment) -> Text? {
  trip = heard.load.trip.span
  if heard.at < now - 120s { return "stale" }
  if heard.at > now + 5s { return "future_dated" }

  is_here = heard.load.waiting == true
  if not is_here and (trip <= 0s or heard.at + trip <= now) { return "overdue" }

  cooling = if is_here { now - heard.at } else { trip }
  if cooling > 60m { return "past_cooling_table" }
  if cooling > hot_for(heard) { "too_cold" } else { none }
}

// A degree is lost every 75 s for ten minutes, and then every two minutes.
fn hot_for(heard: Heard) -> Duration {
  spare = heard.load.heat.celsius - 130
  if spare <= 8 { 75s * spare } else { 10m + 2m * (spare - 8) }
}

data Delivery { second: Int, kg: Int }

// Mix is counted in fifteenths of a kilogram, since one is laid in a second at 1 cm a minute.
fn lowest_level(kg: Int, deliveries: [Delivery], cm_per_min: Int) -> Int {
  var stock = kg * 15, lowest = stock
  for delivery in deliveries {
    lowest = min(lowest, stock - cm_per_min * delivery.second)
    stock += delivery.kg * 15
  }

  lowest
}

fn seconds_of_mix(kg: Int, deliveries: [Delivery], cm_per_min: Int) -> Int {
  var stock = kg * 15
  for delivery in deliveries {
    if stock <= cm_per_min * delivery.second { break }
    stock += delivery.kg * 15
  }

  stock / cm_per_min
}

// A usable load, with the first second that it's at the paver, and the last that it's hot enough.
data Usable { heard: Heard, first: Int, last: Int }

fn Usable.name(self) -> Text { @heard.load.truck.name }

fn usable(heard: Heard, now: Moment) -> Usable {
  due = heard.at + heard.load.trip.span - now
  Usable {
    heard,
    first: if heard.load.waiting == true { 0 } else { due.micros().ceil_div(1_000_000) },
    last: (heard.at + min(hot_for(heard), 60m) - now).micros().floor_div(1_000_000),
  }
}

fn tenths_at(heard: Heard, at: Moment) -> Int {
  micros = max(at - heard.at, 0s).micros()
  late = micros - 600_000_000
  lost = if late <= 0 { micros.ceil_div(7_500_000) } else { 80 + late.ceil_div(12_000_000) }
  heard.load.heat.celsius * 10 - lost
}

// Each turn goes to the truck that could tip soonest, then to the one that's cold soonest.
fn plan(
  loads: [Usable],
  hopper_kg: Int,
  tip_at_kg: Int,
  cm_per_min: Int,
  now: Moment,
) -> List<Tip> {
  var queue = List<Tip>(), stock = hopper_kg * 15, second = 0
  loop {
    room_at = second + max(stock - tip_at_kg * 15, 0).ceil_div(cm_per_min)
    next = loads
        .filter(load => max(room_at, load.first) <= load.last)
        .filter(load => not queue.any(tip => tip.load == load.name()))
        .min_by(load => (max(room_at, load.first), load.last, load.name()))
      else return queue
    turn = max(room_at, next.first)
    stock = max(stock - cm_per_min * (turn - second), 0) + next.heard.load.weight.kg * 15
    second = turn
    queue.push(Tip { load: next.name(), second, tenths: tenths_at(next.heard, now + 1s * second) })
  }
}

// What one speed comes to.
data Trial { advice: Summary, counted_kg: Int }

fn Model.trial(
  self,
  loads: [Usable],
  hopper_kg: Int,
  laid_kg: Int,
  cm_per_min: Int,
  now: Moment,
) -> Trial {
  queue = @tip_at_kg.map(tip_at_kg => plan(loads, hopper_kg, tip_at_kg, cm_per_min, now))
  var kg = hopper_kg, counted_kg = 0, deliveries = List<Delivery>()
  var counted = List<Text>(), excluded = List<(Text, Text)>()
  for load in loads {
    counts = if queue is some(tips) { tips.any(tip => tip.load == load.name()) } else { true }
    if counts { counted.push(load.name()) } else { excluded.push((load.name(), "cools_in_queue")) }

    adds_kg = if counts { load.heard.load.weight.kg } else { 0 }
    counted_kg += adds_kg
    if load.heard.load.waiting == true {
      kg += adds_kg
    } else {
      deliveries.push(Delivery { second: load.first, kg: adds_kg })
    }
  }

  kg = max(kg - laid_kg, 0)
  deliveries.sort_by(delivery => delivery.second)
  lowest = lowest_level(kg, deliveries, cm_per_min)
  status = if deliveries.is_empty() {
    "no_load_coming"
  } else if lowest >= 2000 * 15 {
    "keeps_reserve"
  } else if lowest > 0 {
    "below_reserve"
  } else {
    "runs_dry"
  }

  empty_in_s = seconds_of_mix(kg, deliveries, cm_per_min)
  advice = Summary { status, cm_per_min, empty_in_s, on_site_kg: kg, counted, excluded, queue }
  Trial { advice, counted_kg }
}

fn Model.advise(self, reading: Reading, now: Moment) -> Summary {
  var loads = List<Usable>(), faults = List<(Text, Text)>()
  for truck in Truck.all {
    heard = @newest(truck) else continue
    if fault(heard, now) is some(reason) {
      faults.push((truck.name, reason))
    } else {
      loads.push(usable(heard, now))
    }
  }

  // A kilogram is laid in 15 s at 1 cm a minute.
  laid_kg = (max(now - reading.at, 0s).micros().ceil_div(1000) * @top_cm_per_min).ceil_div(15_000)
  var trials = List<Trial>()
  for cm_per_min in 100..=@top_cm_per_min {
    trials.push(@trial(loads, reading.kg, laid_kg, cm_per_min, now))
  }

  top = if reading.limit is some(limit) { max(limit.cm_per_min, 100) } else { @top_cm_per_min }
  given = best_of(trials.filter(trial => trial.advice.cm_per_min <= top))
  mentions_limit = best_of(trials).cm_per_min > top
  is_delayed = now - reading.at >= 1s
  soonest_tip_s = if is_delayed { @early_tip(given, loads, reading.kg - laid_kg) } else { none }
  excluded = (faults + given.excluded).sorted()
  Summary { ..given, excluded, soonest_tip_s, mentions_limit, named_overdue: @last_overdue(now) }
}

// The trucks are in ASCII order, so a later one has to have been due later.
fn Model.last_overdue(self, now: Moment) -> List<Text> {
  var named = List<Text>(), latest: Moment? = none
  for truck in Truck.all {
    heard = @newest(truck) else continue
    due = heard.at + heard.load.trip.span
    if fault(heard, now) != "overdue" or (latest is some(best) and due <= best) { continue }
    named = [truck.name]
    latest = due
  }

  named
}

// The first second before the first turn at which a counted truck may have to tip.
fn Model.early_tip(self, given: Summary, loads: [Usable], hopper_kg: Int) -> Int? {
  tip_at_kg = try @tip_at_kg
  first_turn = try given.queue?.first()
  for second in 0..first_turn.second {
    is_there = loads.any(load => given.counted.has(load.name()) and load.first <= second)
    if is_there and hopper_kg * 15 - given.cm_per_min * second <= tip_at_kg * 15 { return second }
  }

  none
}

fn best_of(trials: [Trial]) -> Summary {
  dry = trials.filter(trial => trial.advice.status == "runs_dry")
  best = trials.last_where(trial => trial.advice.status == "keeps_reserve")
    else trials.first_where(trial => trial.advice.status == "below_reserve")
    else dry.min_by(trial => (-trial.advice.empty_in_s, trial.advice.cm_per_min))
    else trials.min_by(trial => (-trial.counted_kg, trial.advice.cm_per_min))
    else panic("the range has a speed")
  best.advice
}

fn expect_agreement(config: Config, steps: Steps) {
  var model = Model { tip_at_kg: config.tip_at_kg, top_cm_per_min: config.max_m_per_min.units }
  var convoy = Convoy(), now = samples.noon, sent = List<Datagram>()
  for step in steps {
    datagram = match step {
      :send(message) => Datagram { at: now, message }
      :send_aged(message, age) => Datagram { at: now - age.span, message }
      :resend(pick) => sent.get(Int(pick) % max(sent.size, 1)) else continue
      :pause(pause) => {
        now += pause.span
        continue
      }
    }

    sent.push(datagram)
    expect traffic.deliver(edit convoy, datagram, now, config) == model.hear(datagram, now)

    // What would the paver be told now? It's asked of copies, so that asking changes nothing.
    var asked = copy convoy, asked_model = copy model
    question = Datagram { at: now - 1us, message: :hopper(:part, none, none) }
    expect traffic.deliver(edit asked, question, now, config) == asked_model.hear(question, now)
  }
}

test "every reply agrees with the model, as reports are repeated and time passes" (steps: Steps) {
  expect_agreement(samples.job(), steps)
}

test "every reply agrees with the model when the queue is planned" (steps: Steps) {
  // More loads cool in the queue if the top speed is low.
  expect_agreement(Config { ..samples.job(), max_m_per_min: each(2, 10), tip_at_kg: 4000 }, steps)
}

// Generated steps seldom have a load that's lost only at the limit, with another still to come.
test "every limit agrees with the model when a waiting load may cool" {
  here = Load {
    truck: :a,
    trip: :due,
    heat: each(Heat.warm, Heat.cool),
    weight: :full,
    waiting: true,
  }

  coming = Load {
    truck: :b,
    trip: each(Trip.short, Trip.medium, Trip.long),
    heat: :hot,
    weight: :full,
    waiting: none,
  }

  paver: Message = :hopper(each(traffic.Weight.all), none, each(Limit.all))
  steps: Steps = [
    :send(:load(here)),
    :send(:load(coming)),
    :send_aged(paver, each(Age.new, Age.recent)),
  ]
  expect_agreement(Config { ..samples.job(), tip_at_kg: 4000 }, steps)
}

test "every delay to a reading agrees with the model, wherever the first truck is" {
  trip = each(Trip.due, Trip.near, Trip.short)
  first = Load {
    truck: :a,
    trip,
    heat: each(Heat.hot, Heat.cool),
    weight: :full,
    waiting: trip is :due,
  }

  second = Load { truck: :b, trip: :medium, heat: :warm, weight: :part, waiting: none }
  paver: Message = :hopper(each(traffic.Weight.all), none, each(none, Limit.curve))
  steps: Steps = [:send(:load(first)), :send(:load(second)), :send_aged(paver, each(Age.all))]
  expect_agreement(Config { ..samples.job(), tip_at_kg: 4000 }, steps)
}
