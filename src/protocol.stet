// The messages. Each datagram is one JSON object, whose "type" says what it is.
import json { Json }
import ./advice { Advice }
import ./config { Config, MetresPerMinute, Speed }
import ./convoy { Convoy, Receipt, Refusal, has_noted_hopper, has_noted_load }
import ./hopper { HopperKg, Reading }
import ./load { LoadId, Report }
import ./pace { Choice, Outlook }
import ./planning { Tip }
import ./roster { Excluded }
import ./screening
import ./units { OnSiteKg }

pub const max_request_bytes = 8192

type Request = load(Report) | hopper(HopperReport)
Request is Json { tag = :member("type") }

// The tipped loads travel with the reading that includes their mix, so one can't arrive without the
// other.
data HopperReport {
  at: Moment,
  kg: HopperKg,
  tipped: List<LoadId> = [],
  limit_m_per_min: Limit? = none,
}

HopperReport is Json { null_is_none = false }

// A limit has to be a JSON number, and a plain Speed would be read from a string too.
data Limit { speed: Speed }

Limit is StandIn {
  rejection = "must be 0.01 to 100, with up to two decimal places"

  fn stand_in(self) -> json.Number {
    json.Number.of(@speed.text()) else panic("a speed is a number")
  }

  fn from_stand_in(take value: json.Number) -> Limit? {
    Limit { speed: try Speed.of(try MetresPerMinute.read(value.source)) }
  }
}

// No reply has a request's type, so two servers can't be set to answer each other forever.
type Reply = ack(Ack) | advice(AdviceReply) | refused(Refused)
Reply is Json { tag = :member("type") }

data Ack { load: LoadId, at: Moment, status: Receipt }
data Refused { reason: Text, message: Text }

data AdviceReply {
  at: Moment,  // lets the paver ignore advice that arrives after newer advice
  status: Outlook,
  m_per_min: Speed,
  message: Text,
  empty_in_s: Int,
  on_site_kg: OnSiteKg,
  counted: List<LoadId>,
  excluded: List<Excluded>,
  queue: List<Tip>? = none,  // left out unless the config has `tip_at_kg`
}

// Acts on one datagram, and returns the reply. There's none if it isn't meant for this server.
pub fn answer(config: Config, edit convoy: Convoy, datagram: [u8], now: Moment) -> Text? {
  // Every request is acted on, and what's sent back is the JSON of the right reply.
  claim if json.decode_strict<Request>(datagram) returns request {
    result is some(text) and any reply: Reply {
      json.spells(text, reply)
        and is_right(reply, config, request, without_old(old convoy, now), convoy, now)
    }
  }

  // Anything else changes nothing, and is never acknowledged or given advice.
  claim if json.decode_strict<Request>(datagram) fails _ {
    identical(convoy, old convoy)
      and if result is some(text) {
        any refused: Refused {
          json.spells(text, Reply.refused(refused)) and refused.reason == "malformed"
        }
      }
  }

  request = json.decode_strict<Request>(datagram) catch e {
    if not has_request_type(datagram) { return none }
    return refusal_text("malformed", "{e}")
  }

  reply = apply(config, edit convoy, request, now) catch refusal {
    return refusal_text(refusal.name, refusal.message)
  }

  json.encode(reply)
}

fn apply(config: Config, edit convoy: Convoy, request: Request, now: Moment) -> Reply
    fails Refusal {
  spec before = without_old(old convoy, now)
  claim if succeeds {
    result is not :refused(_) and is_right(result, config, request, before, convoy, now)
  }

  claim if fails refusal { is_refused(refusal, config, request, before, convoy, now) }

  convoy.forget_old(now)
  match request {
    :load(report) => {
      status = convoy.record_load(report, now)
      :ack(Ack { load: report.load, at: report.at, status })
    }
    :hopper(report) => {
      sent = Reading { at: report.at, kg: report.kg, limit: report.limit_m_per_min?.speed }
      convoy.record_hopper(sent, report.tipped, now)
      reading = convoy.fresh_reading(config, now)
      given = advice.advise(config, convoy, reading, now)
      :advice(advice_reply(config, reading, given, now))
    }
  }
}

fn advice_reply(config: Config, reading: Reading, given: Advice, now: Moment) -> AdviceReply {
  AdviceReply {
    at: now,
    status: given.choice.pace.outlook,
    m_per_min: given.choice.pace.speed,
    message: pace_message(config, given)
      + limit_message(config, reading, given.choice)
      + queue_message(given)
      + overdue_message(given),
    empty_in_s: given.empty_in_s,
    on_site_kg: given.on_site_kg,
    counted: given.loads.counted.map(report => report.load),
    excluded: given.loads.excluded,
    queue: given.queue,
  }
}

fn pace_message(config: Config, given: Advice) -> Text {
  speed = "{given.choice.pace.speed} m/min"
  is_slowest = given.choice.pace.speed == config.min_m_per_min
  at_speed = if is_slowest { "Even at the slowest speed, {speed}" } else { "At {speed}" }
  will_be_empty = "{at_speed}, the hopper will be empty in {given.empty_in_s} s"
  below_reserve = "{at_speed}, the hopper will be below its reserve."
  match given.choice.pace.outlook {
    :keeps_reserve => "Pave at {speed}."
    :below_reserve if is_slowest => below_reserve
    :below_reserve => "{below_reserve} Going slower would empty it."
    :runs_dry if is_slowest => "{will_be_empty}, waiting for a load."
    :runs_dry => "{will_be_empty}, waiting for a load. Going slower would empty it sooner."
    :no_load_coming => "No usable load is on its way. {will_be_empty}."
  }
}

// These sentences follow the pace's, each with a space before it.
fn limit_message(config: Config, reading: Reading, choice: Choice) -> Text {
  if not choice.is_held_down() { return "" }

  caution = match choice.pace.outlook {
    _ if choice.pace.speed == reading.fastest_allowed(config) => ""
    :keeps_reserve | :below_reserve => ", and going right up to it would leave too little mix"
    :runs_dry | :no_load_coming => ", and going right up to it wouldn't make the mix last longer"
  }

  " The limit set the speed{caution}. Without it, the advice would be {choice.unlimited.speed} m/min."
}

fn queue_message(given: Advice) -> Text {
  var message = ""
  if given.queue?.first() is some(next) {
    message.add(" Tip {next.load} next, in {next.tip_in_s} s.")
  }

  if given.soonest_tip_s is some(second) {
    when = if second == 0 { "now" } else { "in {second} s" }
    message.add(" The hopper reading is delayed, so the soonest tip is {when}.")
    message.add(" Tip as soon as there's room.")
  }

  cooled = given.loads.excluded.count(entry => entry.reason is :cools_in_queue)
  if cooled > 0 {
    message.add(" At this speed, {cooled.with_noun("load", "loads")} will cool in the queue.")
  }

  message
}

fn overdue_message(given: Advice) -> Text {
  id = given.last_overdue else return ""
  " Load {id} is overdue. Ask its truck to report again."
}

data Envelope { kind: Text }
Envelope is Json { kind as "type" }

fn has_request_type(datagram: [u8]) -> Bool {
  envelope = json.decode<Envelope>(datagram) catch _ { return false }
  envelope.kind is "load" | "hopper"
}

fn refusal_text(reason: Str, message: Str) -> Text {
  claim json.spells(result, Reply.refused(Refused { reason, message }))

  json.encode(Reply.refused(Refused { reason, message }))
}

// The rest of this file defines the claims' terms.

spec fn without_old(convoy: Convoy, now: Moment) -> Convoy {
  var kept = convoy
  kept.forget_old(now)
  kept
}

// Whether a request should get this reply, and take the convoy from `before` to `after`.
spec fn is_right(
  reply: Reply,
  config: Config,
  request: Request,
  before: Convoy,
  after: Convoy,
  now: Moment,
) -> Bool {
  match reply {
    :ack(ack) => request is :load(report)
      and ack.load == report.load
      and ack.at == report.at
      and before.gives_receipt(ack.status, report, now)
      and if ack.status is :recorded {
        has_noted_load(before, after, report)
      } else {
        identical(after, before)
      }
    :advice(sent) => request is :hopper(report)
      and has_accepted(report, before, after, now)
      and after.reading is some(reading)
      and not screening.is_future_dated(reading.at, now)
      and sent.at == now
      and any given: Advice {
        advice.is_right(given, config, after, reading, now) and conveys(sent, given)
      }
    :refused(refused) => any refusal: Refusal {
      refused.reason == refusal.name and is_refused(refusal, config, request, before, after, now)
    }
  }
}

// A refusal changes nothing, unless it's only the advice that was withheld.
spec fn is_refused(
  refusal: Refusal,
  config: Config,
  request: Request,
  before: Convoy,
  after: Convoy,
  now: Moment,
) -> Bool {
  match request {
    :load(report) => before.refuses_load(refusal, report, now) and identical(after, before)
    :hopper(report) => {
      reading = Reading { at: report.at, kg: report.kg, limit: report.limit_m_per_min?.speed }
      (before.refuses_hopper(refusal, reading, report.tipped, now) and identical(after, before))
        or (has_accepted(report, before, after, now)
          and after.withholds_advice(refusal, config, now))
    }
  }
}

spec fn has_accepted(report: HopperReport, before: Convoy, after: Convoy, now: Moment) -> Bool {
  reading = Reading { at: report.at, kg: report.kg, limit: report.limit_m_per_min?.speed }
  has_noted_hopper(before, after, reading, report.tipped) and every refusal: Refusal {
    not before.refuses_hopper(refusal, reading, report.tipped, now)
  }
}

// This leaves out the message, whose wording is only tested.
spec fn conveys(sent: AdviceReply, given: Advice) -> Bool {
  sent.status == given.choice.pace.outlook
    and sent.m_per_min == given.choice.pace.speed
    and sent.empty_in_s == given.empty_in_s
    and sent.on_site_kg == given.on_site_kg
    and sent.counted == given.loads.counted.map(report => report.load)
    and sent.excluded == given.loads.excluded
    and sent.queue == given.queue
}
