// The years that an object might belong to, and how its weight is spread over them.
import ./years { Year }

// The weight of one object. Weights are whole billionths, so that they add up exactly.
pub const one = 1_000_000_000

pub type Margin = Int where 0 <= it <= 100_000

// The weight climbs in even steps over the first `rise` years, stays level, and drops in even steps
// over the last `fall` years. Every year from `first` to `last` is possible.
pub data Dating { first: Year, last: Year, rise: Margin = 0, fall: Margin = 0 }
  where first + rise <= last - fall

pub fn Dating.year_count(self) -> Int { @last - @first + 1 }

// Returns how much of the object's weight is in the years before `year`. A run of years weighs the
// difference between two of these, so rounding can neither lose weight nor make any.
pub fn Dating.weight_before(self, year: Int) -> Int {
  claim 0 <= result <= one
  claim if year <= @first { result == 0 }
  claim if year > @last { result == one }

  if year <= @first { return 0 }
  if year > @last { return one }
  proof area_grows(self, 0, year - @first)
  proof area_grows(self, year - @first, @year_count())
  Int(i128(@area(year - @first)) * one / @area(@year_count()))
}

// Returns the area under the first `count` years of the shape. Its level part is
// 2 * (rise + 1) * (fall + 1) high, which makes every step on both slopes a whole number.
fn Dating.area(self, count: Int) -> Int {
  require 0 <= count <= @year_count()

  rising = min(count, @rise)
  falling = max(count - (@year_count() - @fall), 0)
  level = count - rising - falling
  rising * (rising + 1) * (@fall + 1)
    + level * 2 * (@rise + 1) * (@fall + 1)
    + falling * (2 * @fall + 1 - falling) * (@rise + 1)
}

proof fn area_grows(dating: Dating, fewer: Int, more: Int) {
  require 0 <= fewer <= more <= dating.year_count()
  claim dating.area(fewer) <= dating.area(more)
  decreases more - fewer

  if fewer < more {
    area_grows(dating, fewer, more - 1)
    prove dating.area(more - 1) <= dating.area(more) by {
      cases more <= dating.rise
      cases more <= dating.year_count() - dating.fall
    }
  }
}

// No run of years has a negative weight.
pub proof fn weight_never_drops(dating: Dating, earlier: Int, later: Int) {
  require earlier <= later
  claim dating.weight_before(earlier) <= dating.weight_before(later)

  if dating.first < earlier and later <= dating.last {
    area_grows(dating, 0, earlier - dating.first)
    area_grows(dating, earlier - dating.first, later - dating.first)
    area_grows(dating, later - dating.first, dating.year_count())
  }
}
