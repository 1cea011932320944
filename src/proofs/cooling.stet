// Lemmas about the table's straight lines, and how their losses are rounded.
part of cooling

proof fn line_never_falls(
  from: Row,
  to: Row,
  earlier: Int,
  later: Int,
  less: Celsius,
  more: Celsius,
) {
  require from.minutes < to.minutes and from.celsius_lost <= to.celsius_lost and earlier <= later
  claim if is_on_line(from, to, later, more) {
    from.celsius_lost <= more and if is_on_line(from, to, earlier, less) { less <= more }
  }
}

proof fn loss_is_rounded_up(rows: Table, minute: Int, lost: Celsius) {
  require 0 <= minute <= max_minutes and loss(rows, 1m * minute) == lost
  claim minute <= rows[rows.size - 1].minutes and rounds_up_to(unrounded_loss(rows, minute), lost)

  prove every j in 0..rows.size {
    every i in 0..j { rows[i].minutes < rows[j].minutes }
  }

  spec exact = unrounded_loss(rows, minute)
  prove every j in 1..rows.size {
    every i in 1..rows.size {
      if is_exact(rows[i - 1], rows[i], minute, exact)
          and is_on_line(rows[j - 1], rows[j], minute * 60_000_000, lost) {
        rounds_up_to(exact, lost)
      }
    }
  } by {
    lines_agree(rows[i - 1], rows[i], rows[j - 1], rows[j], minute, exact, lost)
  }
}

// A minute can be on two lines, if it's at the row where they meet.
proof fn lines_agree(
  from: Row,
  to: Row,
  other_from: Row,
  other_to: Row,
  minute: Int,
  exact: Fraction,
  lost: Celsius,
) {
  claim if is_exact(from, to, minute, exact)
      and is_on_line(other_from, other_to, minute * 60_000_000, lost)
      and ((from == other_from and to == other_to) or to == other_from or from == other_to) {
    rounds_up_to(exact, lost)
  }
}

proof fn rounding_keeps_a_degree(
  whole: Fraction,
  first: Fraction,
  second: Fraction,
  whole_lost: Celsius,
  first_lost: Celsius,
  second_lost: Celsius,
) {
  require is_within_a_degree(whole, first, second)
  require rounds_up_to(whole, whole_lost)
    and rounds_up_to(first, first_lost)
    and rounds_up_to(second, second_lost)
  claim whole_lost.units <= first_lost.units + second_lost.units + 10

  spec per = first.per * second.per
  spec most = first_lost.units + second_lost.units + 10
  prove whole.tenths * per <= most * per * whole.per
}

spec fn rounds_up_to(exact: Fraction, lost: Celsius) -> Bool {
  (lost.units - 1) * exact.per < exact.tenths <= lost.units * exact.per
}
