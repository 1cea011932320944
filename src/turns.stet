// Plans which truck tips when, at one steady speed.
import ./config { TipAtKg, max_tip_at_kg }
import ./hopper { HopperKg }
import ./line { Line, Truck }
import ./load { max_load_kg }
import ./units { Rate, Second, horizon_s, parts_per_kg }

// A plan's hopper is fullest just after the largest load tips at the highest level.
const max_hopper_parts = (max_tip_at_kg + max_load_kg) * parts_per_kg

// No turn comes after the horizon. At least one part is laid each second, so there's room by this.
const max_plan_s = horizon_s + max_hopper_parts

pub data Paver { hopper_kg: HopperKg, tip_at_kg: TipAtKg, rate: Rate }
pub data Turn { rank: Size, second: Second }

// How long it takes to pave the hopper down from this many parts, until it has room for a truck.
fn Paver.seconds_until_room(self, parts: Int) -> Int {
  proved require 0 <= parts <= max_hopper_parts
  claim 0 <= result <= parts and parts - @rate * result <= @tip_at_kg * parts_per_kg
  claim every wait in 0..result { parts - @rate * wait > @tip_at_kg * parts_per_kg }

  max(parts - @tip_at_kg * parts_per_kg, 0).ceil_div(@rate)
}

// One advice can take 10,000 plans of 500 loads. So this jumps from one event to the next, and has
// a byte for each truck that's in the queue, since a search for a byte is very quick.
pub fn plan(line: Line, paver: Paver) -> List<Turn> {
  claim is_plan(result, line, paver)
  claim are_sound(result, line)
  claim result.size <= line.by_urgency.size
  claim never panics
  claim terminates

  var turns = List<Turn>()
  var queued = List.filled(line.by_urgency.size, u8(0)), arrived: Size = 0
  var parts = paver.hopper_kg * parts_per_kg, tipped_s = 0  // the hopper just after the last turn
  var second = paver.seconds_until_room(parts)
  loop {
    decreases (
      line.by_arrival.size - arrived,
      queued.count(mark => mark == 1),
      max(horizon_s - second, 0),
    )

    // The turns so far are right, and none is possible before this second.
    invariant are_sound(turns, line)
    invariant turns.size + queued.count(mark => mark == 1) <= arrived
    invariant 0 <= parts <= max_hopper_parts and 0 <= tipped_s <= second <= max_plan_s
    invariant parts == parts_after(turns, line, paver) and tipped_s == last_second(turns)
    invariant has_room(turns, line, paver, second)
    invariant every k in 0..turns.size { is_next(turns[k], turns[..k], line, paver) }
    invariant every truck in line.by_urgency {
      every earlier in 0..second { not can_tip(truck, earlier, turns, line, paver) }
    }

    // A truck is marked from its arrival, until it tips or is found to be cold.
    invariant every truck in line.by_urgency {
      if queued[truck.rank] == 1 { truck.ready_s <= second and not has_turn(truck, turns) }
    }

    invariant every i, truck in line.by_arrival {
      if i < arrived {
        queued[truck.rank] == 1 or has_turn(truck, turns) or truck.last_hot_s < second
      } else {
        queued[truck.rank] == 0 and not has_turn(truck, turns)
      }
    }

    if arrived < line.by_arrival.size and line.by_arrival[arrived].ready_s <= second {
      queued[line.by_arrival[arrived].rank] = 1
      arrived += 1
    } else if queued.find(1) is some(rank) {
      queued[rank] = 0
      truck = line.by_urgency[rank]
      if truck.last_hot_s < second { continue }

      turns.push(Turn { rank, second })
      parts = max(parts - paver.rate * (second - tipped_s), 0) + truck.report.kg * parts_per_kg
      tipped_s = second
      second += paver.seconds_until_room(parts)
    } else if arrived < line.by_arrival.size {
      second = line.by_arrival[arrived].ready_s
    } else {
      return turns
    }
  }
}

// The rest of this file defines the claims' terms.

// Each turn is the next that could be had, and they only end when no truck could ever tip.
pub spec fn is_plan(turns: [Turn], line: Line, paver: Paver) -> Bool {
  is_over = every truck in line.by_urgency {
    every second: Second { not can_tip(truck, second, turns, line, paver) }
  }

  is_over and every k in 0..turns.size { is_next(turns[k], turns[..k], line, paver) }
}

// No truck has two turns, or one that's before it's there or after it's cold.
pub spec fn are_sound(turns: [Turn], line: Line) -> Bool {
  turns.all_distinct(turn => turn.rank) and every turn in turns {
    line.by_urgency.get(turn.rank) is some(truck)
      and truck.ready_s <= turn.second <= truck.last_hot_s
  }
}

// No truck could tip sooner, and no more urgent one could at the same second.
spec fn is_next(turn: Turn, done: [Turn], line: Line, paver: Paver) -> Bool {
  opaque
  line.by_urgency.get(turn.rank) is some(truck)
    and can_tip(truck, turn.second, done, line, paver)
    and every other in line.by_urgency {
      (other.rank >= turn.rank or not can_tip(other, turn.second, done, line, paver))
        and every earlier in 0..turn.second { not can_tip(other, earlier, done, line, paver) }
    }
}

spec fn can_tip(truck: Truck, second: Int, done: [Turn], line: Line, paver: Paver) -> Bool {
  truck.ready_s <= second <= truck.last_hot_s
    and not has_turn(truck, done)
    and has_room(done, line, paver, second)
}

pub spec fn has_turn(truck: Truck, turns: [Turn]) -> Bool {
  any turn in turns { turn.rank == truck.rank }
}

spec fn has_room(done: [Turn], line: Line, paver: Paver, second: Int) -> Bool {
  laid = paver.rate * (second - last_second(done))
  second >= last_second(done)
    and parts_after(done, line, paver) - laid <= paver.tip_at_kg * parts_per_kg
}

// What's in the hopper just after the last of these turns. It never goes below empty.
spec fn parts_after(done: [Turn], line: Line, paver: Paver) -> Int {
  turn = done.last() else return paver.hopper_kg * parts_per_kg
  before = done[..done.size - 1]
  left = parts_after(before, line, paver) - paver.rate * (turn.second - last_second(before))
  kg = if line.by_urgency.get(turn.rank) is some(truck) { Int(truck.report.kg) } else { 0 }
  max(left, 0) + kg * parts_per_kg
}

spec fn last_second(done: [Turn]) -> Int {
  if done.last() is some(turn) { turn.second } else { 0 }
}
