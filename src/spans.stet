// A stage's effect on a whole span of values: forward from its inputs, and backward from its
// output.
import ./adjustments { Adjustment, Percent }

// Both ends are included. It's empty if `low` is above `high`.
pub data Span { low: Int, high: Int }

pub fn Span.new(low: Int, high: Int) -> Span { Span { low, high } }

pub spec fn Span.has(self, value: Int) -> Bool { @low <= value <= @high }

pub fn Span.is_empty(self) -> Bool { @low > @high }

pub fn Span.width(self) -> Int { @high - @low }

pub fn Span.middle(self) -> Int { @low + @width() / 2 }

pub fn Span.at_least(self, low: Int) -> Span { Span(max(@low, low), @high) }

pub fn Span.at_most(self, high: Int) -> Span { Span(@low, min(@high, high)) }

pub fn Span.intersect(self, other: Span) -> Span { @at_least(other.low).at_most(other.high) }

pub fn Span.hull(self, other: Span) -> Span { Span(min(@low, other.low), max(@high, other.high)) }

pub fn Span.widened(self, margin: Int) -> Span { Span(@low - margin, @high + margin) }

pub fn Span.times(self, factor: Int) -> Span {
  claim every value: Int {
    if @has(value) { result.has(factor * value) }
  }

  if factor < 0 { Span(factor * @high, factor * @low) } else { Span(factor * @low, factor * @high) }
}

pub fn Span.flipped(self) -> Span { Span(-@high, -@low) }

pub fn Span.plus(self, other: Span) -> Span { Span(@low + other.low, @high + other.high) }

pub fn Span.minus(self, other: Span) -> Span { @plus(other.flipped()) }

// Moves each value as little as it takes to be inside the span at its position.
pub fn nearest_inside(spans: [Span], values: [Int]) -> List<Int> {
  List.filled_by(spans.size, at => values[at].clamp(spans[at].low, spans[at].high))
}

// Returns a span that has every output that these inputs can give.
pub fn forward(adjustment: Adjustment, first: Span, second: Span) -> Span {
  claim every a: Int, b: Int {
    if first.has(a) and second.has(b) { result.has(adjustment.output(a, b)) }
  }

  match adjustment {
    :flip => first.flipped()
    :combine(combine) if combine.using == :difference => first.minus(second)
    // The rest never fall as an input rises.
    :scale(_) | :limit(_) | :threshold(_) | :combine(_) =>
      Span(adjustment.apply(first.low, second.low), adjustment.apply(first.high, second.high))
  }
}

// Narrows the inputs, keeping all of those that give an output in `wanted`.
pub fn backward(adjustment: Adjustment, wanted: Span, first: Span, second: Span) -> (Span, Span) {
  claim every a: Int, b: Int {
    if first.has(a) and second.has(b) and wanted.has(adjustment.output(a, b)) {
      result.0.has(a) and result.1.has(b)
    }
  }

  match adjustment {
    :scale(scale) => (first.intersect(unscaled(wanted, scale.percent)), second)
    :flip => (first.intersect(wanted.flipped()), second)
    :limit(limit) => {
      var input = first
      if wanted.low > limit.low { input = input.at_least(wanted.low) }
      if wanted.high < limit.high { input = input.at_most(wanted.high) }
      (input, second)
    }
    :threshold(threshold) => {
      var input = first
      if wanted.low > 0 { input = input.at_least(threshold.level) }
      if wanted.high < 1 { input = input.at_most(threshold.level - 1) }
      (input, second)
    }
    :combine(combine) => match combine.using {
      :sum => (first.intersect(wanted.minus(second)), second.intersect(wanted.minus(first)))
      :difference => (first.intersect(wanted.plus(second)), second.intersect(first.minus(wanted)))
      :min => (input_of_min(wanted, first, second), input_of_min(wanted, second, first))
      :max => (input_of_max(wanted, first, second), input_of_max(wanted, second, first))
    }
  }
}

// If the other input is too high to be the minimum, this one has to be.
fn input_of_min(wanted: Span, input: Span, other: Span) -> Span {
  if other.low > wanted.high { input.intersect(wanted) } else { input.at_least(wanted.low) }
}

fn input_of_max(wanted: Span, input: Span, other: Span) -> Span {
  if other.high < wanted.low { input.intersect(wanted) } else { input.at_most(wanted.high) }
}

fn unscaled(wanted: Span, percent: Percent) -> Span {
  claim every input: Int { result.has(input) == wanted.has(input * percent / 100) }

  Span(least_scaling_to(wanted.low, percent), -least_scaling_to(-wanted.high, percent))
}

// Returns the least input that scales to `output` or more.
fn least_scaling_to(output: Int, percent: Percent) -> Int {
  claim every input: Int { (input >= result) == (input * percent / 100 >= output) }

  if output > 0 { return (output * 100).ceil_div(percent) }
  ((output - 1) * 100).floor_div(percent) + 1
}
