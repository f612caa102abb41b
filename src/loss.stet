// What a machine spoils in one run: some pieces in setting up, and then a share of those it makes.
import json { Json }
import sql { Row }

pub type Count = Int where it >= 0

pub type Percent = Decimal(4)
pub type Rate = Percent where it >= 0

// A Percent's units are millionths of the whole.
pub const whole = 1_000_000

// `running_percent` is how many are spoiled for each hundred good ones.
pub data Loss is Json, Row { setup: Count, running_percent: Rate }

pub fn Loss.millionths(self) -> Count { @running_percent.units }

pub spec fn is_nothing(loss: Loss) -> Bool { loss.setup == 0 and loss.millionths() == 0 }

pub fn Loss.is_zero(self) -> Bool {
  claim result == is_nothing(self)

  @setup == 0 and @millionths() == 0
}

pub spec fn Loss.is_within(self, other: Loss) -> Bool {
  @setup <= other.setup and @millionths() <= other.millionths()
}

// Returns the loss with both parts raised by `percent`.
pub fn Loss.raised(self, percent: Count) -> Loss {
  // Each is rounded up: the setup to a whole piece, and the running loss to four places.
  claim (result.setup - 1) * 100 < @setup * (100 + percent) <= result.setup * 100
  claim (result.millionths() - 1) * 100
    < @millionths() * (100 + percent)
    <= result.millionths() * 100

  Loss {
    setup: raise(@setup, percent),
    running_percent: Percent.units(raise(@millionths(), percent)),
  }
}

fn raise(amount: Count, percent: Count) -> Count {
  amount.mul_div(100 + percent, 100, :ceiling)
    else panic("a margin takes a loss at most a quarter past all that a run spoiled")
}

// Part of one piece, in millionths.
pub type Fraction = Int where 0 <= it < whole

// Returns what's spoiled in making `good` pieces, or none if that's too many to count. `prepaid` is
// how much of that the run has spoiled already.
pub fn Loss.spoiled(self, good: Count, prepaid: Fraction = 0) -> Count? {
  spec exact = good * @millionths() - prepaid

  // It's rounded up, and by less than one piece.
  claim if result is some(spoiled) {
    (spoiled - @setup - 1) * whole < exact <= (spoiled - @setup) * whole
  }

  claim (result is none) == (exact > (Int.max_value() - @setup) * whole)

  running = try Int.of((i128(good) * @millionths() - prepaid + whole - 1) / whole)
  running.checked_add(@setup)
}

// Returns how many good pieces come of `fed`.
pub fn Loss.good(self, fed: Count, prepaid: Fraction = 0) -> Count {
  claim result == (max(fed - @setup, 0) * whole + prepaid) / (whole + @millionths())

  Int((i128(max(fed - @setup, 0)) * whole + prepaid) / (i128(whole) + @millionths()))
}

// Pieces are spoiled whole, so a run that has spoiled just what's expected has paid part of a piece
// toward the rest. Any other run gets no credit, so that the rest of it is rounded up afresh.
pub fn Loss.prepaid(self, good: Count, spoiled: Count) -> Fraction {
  claim result == @rounded_up_by(good, spoiled)

  over = i128(spoiled - @setup) * whole - i128(good) * @millionths()
  if 0 <= over < whole { Int(over) } else { 0 }
}

// How much a run's loss was rounded up by, or zero if it didn't spoil just what's expected.
pub spec fn Loss.rounded_up_by(self, good: Int, spoiled: Int) -> Int {
  opaque

  exact = @setup * whole + good * @millionths()
  if spoiled == exact.ceil_div(whole) { spoiled * whole - exact } else { 0 }
}

// Counting a pallet of a run that's going as expected changes nothing in what the run will spoil.
pub proof fn a_run_is_rounded_up_once(loss: Loss, good: Count, spoiled: Count, more: Count) {
  require loss.spoiled(good) == spoiled, good + more <= Int.max_value()

  claim if loss.spoiled(good + more) is some(in_all) {
    Loss { ..loss, setup: 0 }.spoiled(more, loss.prepaid(good, spoiled)) is some(rest)
      and spoiled + rest == in_all
  }
}

expect Loss { setup: 100, running_percent: 2.5 }.spoiled(1000) == 125
expect Loss { setup: 100, running_percent: 2.5 }.spoiled(1001) == 126
expect Loss { setup: 100, running_percent: 2.5 }.good(1125) == 1000
expect Loss { setup: 100, running_percent: 2.5 }.good(1126) == 1000
expect Loss { setup: 100, running_percent: 2.5 }.good(99) == 0
expect Loss { setup: 1, running_percent: 100 }.spoiled(Int.max_value()) is none

expect Loss { setup: 10, running_percent: 1.0001 }.raised(21)
  == Loss { setup: 13, running_percent: 1.2102 }
