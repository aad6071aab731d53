// What something is worth, and how much of that is local.
import json { Json }
import /src/values { Yen }

pub type Value {
  pub readonly total: Yen,
  pub readonly local: Yen,
  pub readonly foreign: Yen,
  pub readonly undeclared: Yen = 0,  // How much is from parts that aren't declared.
}
  // Local and foreign value add up exactly to the total, in every value that there ever is.
  claim @local + @foreign == @total
  claim @local >= 0 and @foreign >= 0

  // What's undeclared is always among what's foreign.
  claim 0 <= @undeclared <= @foreign

// A worksheet shows what's undeclared once for each stage.
pub Value is Json { skip undeclared }

pub fn Value.wholly(total: Yen, is_local: Bool) -> Value {
  require total >= 0

  if is_local {
    Value { total, local: total, foreign: 0 }
  } else {
    Value { total, local: 0, foreign: total }
  }
}

pub fn Value.wholly_undeclared(total: Yen) -> Value {
  require total >= 0

  Value { total, local: 0, foreign: total, undeclared: total }
}

// Everything becomes local, but for what's undeclared.
pub fn Value.rolled_up(self) -> Value {
  Value { ..self, local: @total - @undeclared, foreign: @undeclared }
}

pub fn Value.as_foreign(self) -> Value { Value { ..self, local: 0, foreign: @total } }

pub fn Value.plus(self, other: Value) -> Value {
  Value {
    total: @total + other.total,
    local: @local + other.local,
    foreign: @foreign + other.foreign,
    undeclared: @undeclared + other.undeclared,
  }
}

pub fn Value.times(self, count: Size) -> Value {
  Value {
    total: @total * count,
    local: @local * count,
    foreign: @foreign * count,
    undeclared: @undeclared * count,
  }
}
