// How much heat a load loses as time passes.
part proofs/cooling

import json { Json }
import ./load { Celsius }

pub const max_minutes = 24 * 60
const micros_per_minute = 60_000_000

pub type Minutes = Int where 0 <= it <= max_minutes

// After this many minutes, a load has lost this many degrees in all.
pub data Row is Json { minutes: Minutes, celsius_lost: Celsius }

const start = Row { minutes: 0, celsius_lost: 0 }

// The messages name the setting, since the error for a config file doesn't always.
pub type Table = List<Row>
  where it.size >= 2 and it[0] == start and is_rising(it),
    "cooling must begin with no loss at 0 minutes, and go on to later times with losses that never fall",
    starts_steeply(it),
    "cooling can't lose over 1 degree more in a later stretch than in one as long from minute 0"

fn is_rising(rows: [Row]) -> Bool {
  every i in 1..rows.size {
    rows[i - 1].minutes < rows[i].minutes and rows[i - 1].celsius_lost <= rows[i].celsius_lost
  }
}

// No stretch of whole minutes loses over a degree more than one of that length from minute 0. The
// server can't know when a load began to cool, so it has to start the table again at each report.
fn starts_steeply(rows: [Row]) -> Bool {
  require rows.size >= 2 and rows[0] == start and is_rising(rows)
  claim result == every end in 0..rows[rows.size - 1].minutes + 1 {
    every begin in 0..end + 1 { is_fair_stretch(rows, begin, end) }
  }

  lost = List.filled_by(rows[rows.size - 1].minutes + 1, minute => unrounded_loss(rows, minute))
  for end in 0..lost.size {
    invariant every done in 0..end {
      every begin in 0..done + 1 { is_fair_stretch(rows, begin, done) }
    }

    for begin in 0..end + 1 {
      is_fair = is_within_a_degree(lost[end], lost[begin], lost[end - begin])
      prove is_fair == is_fair_stretch(rows, begin, end)
      if not is_fair { return false }
    }
  }

  true
}

// A loss of `tenths / per` tenths of a degree.
data Fraction { tenths: Int, per: Int }
  where 0 <= tenths <= 4000 * max_minutes and 1 <= per <= max_minutes

fn unrounded_loss(rows: [Row], minute: Int) -> Fraction {
  require rows.size >= 2 and rows[0] == start and is_rising(rows)
  require 0 <= minute <= rows[rows.size - 1].minutes
  claim any i in 1..rows.size { is_exact(rows[i - 1], rows[i], minute, result) }
  claim never panics
  claim terminates

  var i = 1
  while rows[i].minutes < minute { i += 1 }
  (from, to) = (rows[i - 1], rows[i])
  Fraction {
    tenths: from.celsius_lost.units * (to.minutes - minute)
      + to.celsius_lost.units * (minute - from.minutes),
    per: to.minutes - from.minutes,
  }
}

// Whether `whole` is at most a degree more than the other two together.
fn is_within_a_degree(whole: Fraction, first: Fraction, second: Fraction) -> Bool {
  per = first.per * second.per
  allowed = first.tenths * second.per + second.tenths * first.per + 10 * per
  whole.tenths * per <= allowed * whole.per
}

pub fn Row.micros(self) -> Int {
  claim result == @minutes * 60 * 1_000_000

  @minutes * micros_per_minute
}

// Returns none past the table's last row, where it says nothing.
pub fn loss(rows: Table, elapsed: Duration) -> Celsius? {
  require elapsed >= 0s
  claim (result is none) == every row in rows { row.micros() < elapsed.micros() }
  claim if result is some(lost) {
    any i in 1..rows.size { is_on_line(rows[i - 1], rows[i], elapsed.micros(), lost) }
  }

  micros = elapsed.micros()
  for i in 1..rows.size {
    if micros <= rows[i].micros() { return interpolate(rows[i - 1], rows[i], micros) }
  }

  none
}

// Mix never warms up, and the table has no gaps.
pub proof fn loss_never_falls(rows: Table, earlier: Duration, later: Duration) {
  require 0s <= earlier <= later
  claim if loss(rows, later) is some(more) { loss(rows, earlier) is some(less) and less <= more }

  prove every j in 0..rows.size {
    every i in 0..j {
      rows[i].minutes < rows[j].minutes and rows[i].celsius_lost <= rows[j].celsius_lost
    }
  }

  if loss(rows, later) is some(more) and loss(rows, earlier) is some(less) {
    prove every j in 1..rows.size {
      every i in 1..rows.size {
        if is_on_line(rows[i - 1], rows[i], earlier.micros(), less)
            and is_on_line(rows[j - 1], rows[j], later.micros(), more) {
          less <= more
        }
      }
    } by {
      prove every k in 1..rows.size {
        if is_on_line(rows[k - 1], rows[k], earlier.micros(), less) {
          rows[k - 1].celsius_lost <= less <= rows[k].celsius_lost
        }
      }

      line_never_falls(rows[j - 1], rows[j], earlier.micros(), later.micros(), less, more)
    }
  }
}

// Each report starts the table again. That can't hide over a degree of what a load loses on a trip.
pub proof fn new_report_hides_little(rows: Table, gone: Minutes, left: Minutes) {
  claim if loss(rows, 1m * (gone + left)) is some(whole) {
    loss(rows, 1m * gone) is some(so_far)
      and loss(rows, 1m * left) is some(foreseen)
      and whole.units <= so_far.units + foreseen.units + 10
  }

  if loss(rows, 1m * (gone + left)) is some(whole)
      and loss(rows, 1m * gone) is some(so_far)
      and loss(rows, 1m * left) is some(foreseen) {
    // The table was checked unrounded, and each of these is its unrounded loss, rounded up.
    loss_is_rounded_up(rows, gone + left, whole)
    loss_is_rounded_up(rows, gone, so_far)
    loss_is_rounded_up(rows, left, foreseen)
    prove is_fair_stretch(rows, gone, gone + left)
    rounding_keeps_a_degree(
      unrounded_loss(rows, gone + left),
      unrounded_loss(rows, gone),
      unrounded_loss(rows, left),
      whole,
      so_far,
      foreseen,
    )
  }
}

// The stretch between these minutes loses at most a degree more than one as long from minute 0.
spec fn is_fair_stretch(rows: [Row], begin: Int, end: Int) -> Bool {
  opaque
  is_within_a_degree(
    unrounded_loss(rows, end),
    unrounded_loss(rows, begin),
    unrounded_loss(rows, end - begin),
  )
}

// At this minute, `lost` is exactly on the straight line between two rows.
spec fn is_exact(from: Row, to: Row, minute: Int, lost: Fraction) -> Bool {
  rise = to.celsius_lost.units - from.celsius_lost.units
  from.minutes <= minute <= to.minutes
    and lost.per == to.minutes - from.minutes
    and lost.tenths == from.celsius_lost.units * lost.per + rise * (minute - from.minutes)
}

// At this time, `lost` is on the straight line between two rows, or under a tenth of a degree
// above.
spec fn is_on_line(from: Row, to: Row, micros: Int, lost: Celsius) -> Bool {
  span = to.micros() - from.micros()
  exact = from.celsius_lost.units * (to.micros() - micros)
    + to.celsius_lost.units * (micros - from.micros())
  from.micros() <= micros <= to.micros() and (lost.units - 1) * span < exact <= lost.units * span
}

// Rounds the loss up, so that rounding never makes cold mix usable.
fn interpolate(from: Row, to: Row, micros: Int) -> Celsius {
  require from.minutes < to.minutes, from.celsius_lost <= to.celsius_lost
  require from.micros() <= micros <= to.micros()
  claim is_on_line(from, to, micros, result)

  rise = to.celsius_lost.units - from.celsius_lost.units
  extra = (rise * (micros - from.micros())).ceil_div(to.micros() - from.micros())
  load.Degrees.units(from.celsius_lost.units + extra)
}
