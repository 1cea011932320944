// The messages. Each datagram is one JSON object, whose "type" says what it is.
import json { Json }
import ./convoy { Convoy, Receipt }
import ./load { LoadId, Report }

pub const max_request_bytes = 8192

type Request = load(Report)
Request is Json { tag = :member("type") }

// No reply has a request's type, so two servers can't be set to answer each other forever.
type Reply = ack(Ack) | refused(Refused)
Reply is Json { tag = :member("type") }

data Ack { load: LoadId, at: Moment, status: Receipt }
data Refused { reason: Text, message: Text }

// Acts on one datagram, and returns the reply. There's none if it isn't meant for this server.
pub fn answer(edit convoy: Convoy, datagram: [u8], now: Moment) -> Text? {
  request = json.decode_strict<Request>(datagram) catch e {
    if not has_request_type(datagram) { return none }
    return refusal_text("malformed", "{e}")
  }

  reply = apply(edit convoy, request, now) catch refusal {
    return refusal_text(refusal.name, refusal.message)
  }

  json.encode(reply)
}

fn apply(edit convoy: Convoy, request: Request, now: Moment) -> Reply {
  match request {
    :load(report) => {
      status = convoy.record_load(report, now)
      :ack(Ack { load: report.load, at: report.at, status })
    }
  }
}

data Envelope { kind: Text }
Envelope is Json { kind as "type" }

fn has_request_type(datagram: [u8]) -> Bool {
  envelope = json.decode<Envelope>(datagram) catch _ { return false }
  envelope.kind is "load"
}

fn refusal_text(reason: Str, message: Str) -> Text {
  json.encode(Reply.refused(Refused { reason, message }))
}
