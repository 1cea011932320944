// The messages. Each datagram is one JSON object, whose "type" says what it is.
import json { Json }
import ./advice { Advice, Excluded }
import ./config { Config, Speed }
import ./convoy { Convoy, Receipt }
import ./hopper { HopperKg, Reading }
import ./load { LoadId, Report }
import ./pace { OnSiteKg, Outlook }

pub const max_request_bytes = 8192

type Request = load(Report) | hopper(HopperReport)
Request is Json { tag = :member("type") }

// The tipped loads travel with the reading that includes their mix, so one can't arrive without the
// other.
data HopperReport { at: Moment, kg: HopperKg, tipped: List<LoadId> = [] }

// No reply has a request's type, so two servers can't be set to answer each other forever.
type Reply = ack(Ack) | advice(AdviceReply) | refused(Refused)
Reply is Json { tag = :member("type") }

data Ack { load: LoadId, at: Moment, status: Receipt }
data Refused { reason: Text, message: Text }

data AdviceReply {
  at: Moment,  // lets the paver ignore advice that arrives after newer advice
  status: Outlook,
  m_per_min: Speed,
  message: Text,
  empty_in_s: Int,
  on_site_kg: OnSiteKg,
  counted: List<LoadId>,
  excluded: List<Excluded>,
}

// Acts on one datagram, and returns the reply. There's none if it isn't meant for this server.
pub fn answer(config: Config, edit convoy: Convoy, datagram: [u8], now: Moment) -> Text? {
  request = json.decode_strict<Request>(datagram) catch e {
    if not has_request_type(datagram) { return none }
    return refusal_text("malformed", "{e}")
  }

  reply = apply(config, edit convoy, request, now) catch refusal {
    return refusal_text(refusal.name, refusal.message)
  }

  json.encode(reply)
}

fn apply(config: Config, edit convoy: Convoy, request: Request, now: Moment) -> Reply {
  convoy.forget_old(now)
  match request {
    :load(report) => {
      status = convoy.record_load(report, now)
      :ack(Ack { load: report.load, at: report.at, status })
    }
    :hopper(report) => {
      convoy.record_hopper(Reading { at: report.at, kg: report.kg }, report.tipped, now)
      reading = convoy.fresh_reading(config, now)
      :advice(advice_reply(advice.advise(config, convoy, reading, now), now))
    }
  }
}

fn advice_reply(given: Advice, now: Moment) -> AdviceReply {
  AdviceReply {
    at: now,
    status: given.pace.outlook,
    m_per_min: given.pace.speed,
    message: crew_message(given),
    empty_in_s: given.empty_in_s,
    on_site_kg: given.on_site_kg,
    counted: given.counted.map(report => report.load),
    excluded: given.excluded,
  }
}

fn crew_message(given: Advice) -> Text {
  speed = "{given.pace.speed} m/min"
  runs_dry = "Even at the slowest speed, {speed}, the hopper will be empty in {given.empty_in_s} s"
  match given.pace.outlook {
    :keeps_reserve => "Pave at {speed}."
    :below_reserve => "Even at the slowest speed, {speed}, the hopper will be below its reserve."
    :runs_dry => "{runs_dry}, waiting for a load."
    :no_load_coming => "No usable load is on its way. {runs_dry}."
  }
}

data Envelope { kind: Text }
Envelope is Json { kind as "type" }

fn has_request_type(datagram: [u8]) -> Bool {
  envelope = json.decode<Envelope>(datagram) catch _ { return false }
  envelope.kind is "load" | "hopper"
}

fn refusal_text(reason: Str, message: Str) -> Text {
  json.encode(Reply.refused(Refused { reason, message }))
}
