// What something is worth, and how much of that is local.
import json { Json }
import /src/values { Yen }

pub type Value { pub readonly total: Yen, pub readonly local: Yen, pub readonly foreign: Yen }
  // Local and foreign value add up exactly to the total, in every value that there ever is.
  claim @local + @foreign == @total
  claim @local >= 0 and @foreign >= 0

pub Value is Json

pub fn Value.wholly(total: Yen, is_local: Bool) -> Value {
  require total >= 0

  if is_local {
    Value { total, local: total, foreign: 0 }
  } else {
    Value { total, local: 0, foreign: total }
  }
}

pub fn Value.plus(self, other: Value) -> Value {
  Value {
    total: @total + other.total,
    local: @local + other.local,
    foreign: @foreign + other.foreign,
  }
}

pub fn Value.times(self, count: Size) -> Value {
  Value { total: @total * count, local: @local * count, foreign: @foreign * count }
}
