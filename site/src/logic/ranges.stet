// Bounds on unknown whole numbers, which are called quantities and are known here by their index.

pub type Side = lower | upper

// Says that a quantity is at least, or at most, some value.
pub data Bound { quantity: Int, side: Side, value: Int }

// The values that a quantity may still have.
pub data Range { lower: Int? = none, upper: Int? = none }

// Returns none if either bound is missing.
pub fn Range.gap(self) -> Int? { (try @upper) - (try @lower) }

pub fn Range.has(self, value: Int) -> Bool { (@lower else value) <= value <= (@upper else value) }

// The one value that's left, if the bounds meet.
pub fn Range.exact(self) -> Int? {
  if @lower == @upper { @lower } else { none }
}

pub fn Range.is_exact(self) -> Bool { @exact() is not none }

pub fn Range.is_empty(self) -> Bool {
  claim result == every value: Int { not @has(value) }

  @lower is some(lower) and @upper is some(upper) and upper < lower
}

// Whether the range is already as narrow as this bound would make it.
pub fn Range.meets(self, side: Side, value: Int) -> Bool {
  claim if result {
    every held: Int {
      if @has(held) {
        if side == :lower { held >= value } else { held <= value }
      }
    }
  }

  match side {
    :lower => @lower is some(lower) and lower >= value
    :upper => @upper is some(upper) and upper <= value
  }
}

// Whether the range's other end is beyond this bound, so that they can't both be right.
pub fn Range.rules_out(self, bound: Bound) -> Bool {
  match bound.side {
    :lower => @upper is some(upper) and upper < bound.value
    :upper => @lower is some(lower) and lower > bound.value
  }
}

pub fn Range.narrowed(self, bound: Bound) -> Range {
  if @meets(bound.side, bound.value) { return self }
  match bound.side {
    :lower => Range { ..self, lower: bound.value }
    :upper => Range { ..self, upper: bound.value }
  }
}

// Returns none for an end that's missing.
pub fn Range.bound(self, quantity: Int, side: Side) -> Bound? {
  claim (result is none) == if side == :lower { @lower is none } else { @upper is none }
  claim if result is some(bound) {
    bound.quantity == quantity
      and bound.side == side
      and if side == :lower { @lower == bound.value } else { @upper == bound.value }
  }

  match side {
    :lower => Bound { quantity, side, value: try @lower }
    :upper => Bound { quantity, side, value: try @upper }
  }
}

pub fn Range.bounds(self, quantity: Int) -> List<Bound> {
  var bounds = List<Bound>()
  if @bound(quantity, :lower) is some(bound) { bounds.push(bound) }
  if @bound(quantity, :upper) is some(bound) { bounds.push(bound) }
  bounds
}

pub spec fn range_of(ranges: [Range], quantity: Int) -> Range { ranges.get(quantity) else Range {} }

pub spec fn entails(ranges: [Range], bound: Bound) -> Bool {
  range_of(ranges, bound.quantity).meets(bound.side, bound.value)
}

pub spec fn is_end_of(ranges: [Range], bound: Bound) -> Bool {
  range_of(ranges, bound.quantity).bound(bound.quantity, bound.side) == bound
}

pub fn has_end(ranges: [Range], bound: Bound) -> Bool {
  claim result == is_end_of(ranges, bound)

  ranges.get(bound.quantity) is some(range)
    and (if bound.side == :lower { range.lower } else { range.upper }) == bound.value
}

pub spec fn is_uncrossed(ranges: [Range]) -> Bool {
  every range in ranges { not range.is_empty() }
}

// Whether `inner` says at least as much about every quantity as `outer` does.
pub spec fn is_within(inner: [Range], outer: [Range]) -> Bool {
  every bound: Bound {
    if entails(outer, bound) { entails(inner, bound) }
  }
}

// A `truth` lists the value that each quantity really has.
pub spec fn value_of(truth: [Int], quantity: Int) -> Int { truth.get(quantity) else 0 }

pub spec fn allows(ranges: [Range], truth: [Int]) -> Bool {
  every quantity, range in ranges { range.has(value_of(truth, quantity)) }
}

pub spec fn Bound.is_true_of(self, truth: [Int]) -> Bool {
  match @side {
    :lower => value_of(truth, @quantity) >= @value
    :upper => value_of(truth, @quantity) <= @value
  }
}
