// What a machine spoils in one run: some pieces in setting up, and then a share of those it makes.
import json { Json }
import sql { Row }

pub type Count = Int where it >= 0

pub type Percent = Decimal(4)
pub type Rate = Percent where it >= 0

// A Percent's units are millionths of the whole.
pub const whole = 1_000_000

// `running_percent` is how many are spoiled for each hundred good ones.
pub data Loss is Json, Row { setup: Count, running_percent: Rate }

pub fn Loss.millionths(self) -> Count { @running_percent.units }

// Returns what's spoiled in making `good` pieces, or none if that's too many to count.
pub fn Loss.spoiled(self, good: Count) -> Count? {
  // It's rounded up, and by less than one piece.
  claim if result is some(spoiled) {
    (spoiled - @setup - 1) * whole < good * @millionths() <= (spoiled - @setup) * whole
  }

  claim (result is none) == (good * @millionths() > (Int.max_value() - @setup) * whole)

  running = try good.mul_div(@millionths(), whole, :ceiling)
  running.checked_add(@setup)
}

// Returns how many good pieces come of `fed`.
pub fn Loss.good(self, fed: Count) -> Count {
  claim result == max(fed - @setup, 0) * whole / (whole + @millionths())

  Int(i128(max(fed - @setup, 0)) * whole / (i128(whole) + @millionths()))
}

expect Loss { setup: 100, running_percent: 2.5 }.spoiled(1000) == 125
expect Loss { setup: 100, running_percent: 2.5 }.spoiled(1001) == 126
expect Loss { setup: 100, running_percent: 2.5 }.good(1125) == 1000
expect Loss { setup: 100, running_percent: 2.5 }.good(1126) == 1000
expect Loss { setup: 100, running_percent: 2.5 }.good(99) == 0
expect Loss { setup: 1, running_percent: 100 }.spoiled(Int.max_value()) is none
