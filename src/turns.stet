// Plans which truck tips when, at one steady speed.
import ./config { TipAtKg }
import ./hopper { HopperKg }
import ./line { Line, Second }
import ./pace { parts_per_kg }

// The parts that are laid in a second, which is a speed's units times those of `kg_per_m`.
pub type Rate = Int where 1 <= it <= 10_000_000_000

pub data Paver { hopper_kg: HopperKg, tip_at_kg: TipAtKg, rate: Rate }
pub data Turn { rank: Size, second: Second }

// How long it takes to pave the hopper down from this many parts, until it has room for a truck.
fn Paver.seconds_until_room(self, parts: Int) -> Int {
  max(parts - @tip_at_kg * parts_per_kg, 0).ceil_div(@rate)
}

// One advice can take 10,000 plans of 500 loads. So this jumps from one event to the next, and has
// a byte for each truck that's in the queue, since a search for a byte is very quick.
pub fn plan(line: Line, paver: Paver) -> List<Turn> {
  var turns = List<Turn>()
  var queued = List.filled(line.by_urgency.size, u8(0)), arrived: Size = 0
  var parts = paver.hopper_kg * parts_per_kg, tipped_s = 0  // the hopper just after the last turn
  var second = paver.seconds_until_room(parts)
  loop {
    if arrived < line.by_arrival.size and line.by_arrival[arrived].ready_s <= second {
      queued[line.by_arrival[arrived].rank] = 1
      arrived += 1
    } else if queued.find(1) is some(rank) {
      queued[rank] = 0
      truck = line.by_urgency[rank]
      if truck.last_hot_s < second { continue }

      turns.push(Turn { rank, second })
      parts = max(parts - paver.rate * (second - tipped_s), 0) + truck.report.kg * parts_per_kg
      tipped_s = second
      second += paver.seconds_until_room(parts)
    } else if arrived < line.by_arrival.size {
      second = line.by_arrival[arrived].ready_s
    } else {
      return turns
    }
  }
}
