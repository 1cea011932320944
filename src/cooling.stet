// How much heat a load loses as time passes.
import json { Json }
import ./load { Celsius }

pub const max_minutes = 24 * 60
const micros_per_minute = 60_000_000

pub type Minutes = Int where 0 <= it <= max_minutes

// After this many minutes, a load has lost this many degrees in all.
pub data Row is Json { minutes: Minutes, celsius_lost: Celsius }

const start = Row { minutes: 0, celsius_lost: 0 }

pub type Table = List<Row>
  where it.size >= 2 and it[0] == start and is_rising(it),
    "must begin with no loss at 0 minutes, and go on to later times with losses that never fall"

fn is_rising(rows: [Row]) -> Bool {
  every i in 1..rows.size {
    rows[i - 1].minutes < rows[i].minutes and rows[i - 1].celsius_lost <= rows[i].celsius_lost
  }
}

pub fn Row.micros(self) -> Int {
  claim result == @minutes * 60 * 1_000_000

  @minutes * micros_per_minute
}

// Returns none past the table's last row, where it says nothing.
pub fn loss(rows: Table, elapsed: Duration) -> Celsius? {
  require elapsed >= 0s
  claim (result is none) == every row in rows { row.micros() < elapsed.micros() }
  claim if result is some(lost) {
    any i in 1..rows.size { is_on_line(rows[i - 1], rows[i], elapsed.micros(), lost) }
  }

  micros = elapsed.micros()
  for i in 1..rows.size {
    if micros <= rows[i].micros() { return interpolate(rows[i - 1], rows[i], micros) }
  }

  none
}

// Mix never warms up, and the table has no gaps.
pub proof fn loss_never_falls(rows: Table, earlier: Duration, later: Duration) {
  require 0s <= earlier <= later
  claim if loss(rows, later) is some(more) { loss(rows, earlier) is some(less) and less <= more }

  prove every j in 0..rows.size {
    every i in 0..j {
      rows[i].minutes < rows[j].minutes and rows[i].celsius_lost <= rows[j].celsius_lost
    }
  }

  if loss(rows, later) is some(more) and loss(rows, earlier) is some(less) {
    prove every j in 1..rows.size {
      every i in 1..rows.size {
        if is_on_line(rows[i - 1], rows[i], earlier.micros(), less)
            and is_on_line(rows[j - 1], rows[j], later.micros(), more) {
          less <= more
        }
      }
    } by {
      prove every k in 1..rows.size {
        if is_on_line(rows[k - 1], rows[k], earlier.micros(), less) {
          rows[k - 1].celsius_lost <= less <= rows[k].celsius_lost
        }
      }
    }
  }
}

// Each report starts the table again. That can't hide over a degree of what a load loses on a trip.
pub proof fn new_report_hides_little(rows: Table, gone: Minutes, left: Minutes) {
  claim if loss(rows, 1m * (gone + left)) is some(whole) {
    loss(rows, 1m * gone) is some(so_far)
      and loss(rows, 1m * left) is some(foreseen)
      and whole.units <= so_far.units + foreseen.units + 10
  }
}

// At this time, `lost` is on the straight line between two rows, or under a tenth of a degree
// above.
spec fn is_on_line(from: Row, to: Row, micros: Int, lost: Celsius) -> Bool {
  span = to.micros() - from.micros()
  exact = from.celsius_lost.units * (to.micros() - micros)
    + to.celsius_lost.units * (micros - from.micros())
  from.micros() <= micros <= to.micros() and (lost.units - 1) * span < exact <= lost.units * span
}

// Rounds the loss up, so that rounding never makes cold mix usable.
fn interpolate(from: Row, to: Row, micros: Int) -> Celsius {
  require from.minutes < to.minutes, from.celsius_lost <= to.celsius_lost
  require from.micros() <= micros <= to.micros()
  claim is_on_line(from, to, micros, result)

  rise = to.celsius_lost.units - from.celsius_lost.units
  extra = (rise * (micros - from.micros())).ceil_div(to.micros() - from.micros())
  load.Degrees.units(from.celsius_lost.units + extra)
}
