// Small collections for generated tests. They lie around the change of era, so that they overlap.
import ./axis { Axis }
import ./collection { Group }
import ./conventions { Start }
import ./dating { Dating }

pub type Near = Int where -40 <= it <= 40
pub type Few = Int where 0 <= it <= 12

pub data Batch { first: Near, rise: Few, level: Few, fall: Few, digitized: Few, others: Few }

pub fn Batch.group(self) -> Group {
  Group {
    dating: Dating {
      first: @first,
      last: @first + @rise + @level + @fall,
      rise: @rise,
      fall: @fall,
    },
    objects: @digitized + @others,
    digitized: @digitized,
  }
}

pub data View { a: Near, b: Near, width: Few, start: Start }

pub fn View.axis(self) -> Axis { Axis(min(@a, @b), max(@a, @b), @width + 1, @start) }
