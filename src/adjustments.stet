// What a stage does to a signal. Every signal is a whole number.
import json { Json }

// Signals stay strictly between this and its negative, so scaling one can't overflow, and any
// JSON reader holds one exactly.
pub const signal_limit = 1_000_000_000_000

pub type Level = Int where -signal_limit <= it <= signal_limit
pub type Percent = Int where 1 <= it <= 10_000
pub type Combination = sum | difference | min | max

pub data Scale { percent: Percent }
pub data Limit { low: Level, high: Level } where low <= high, "low can't be above high"
pub data Combine { using: Combination }
pub data Threshold { level: Level }

pub type Adjustment = scale(Scale) | flip | limit(Limit) | combine(Combine) | threshold(Threshold)

pub Adjustment is Json {
  tag = :member("kind")
  is_saved = true
}

pub fn Adjustment.kind(self) -> Str {
  match self {
    :scale(_) => "scale"
    :flip => "flip"
    :limit(_) => "limit"
    :combine(_) => "combine"
    :threshold(_) => "threshold"
  }
}

pub fn Adjustment.input_count(self) -> Size {
  if self is :combine(_) { 2 } else { 1 }
}

// Only a combination looks at `second`. Scaling rounds toward zero, so that it treats a tilt to the
// left as it does one to the right.
pub fn Adjustment.apply(self, first: Int, second: Int) -> Int {
  claim result == @output(first, second)

  match self {
    :scale(scale) => first * scale.percent / 100
    :flip => -first
    :limit(limit) => first.clamp(limit.low, limit.high)
    :threshold(threshold) => if first >= threshold.level { 1 } else { 0 }
    :combine(combine) => match combine.using {
      :sum => first + second
      :difference => first - second
      :min => min(first, second)
      :max => max(first, second)
    }
  }
}

// The meaning of a stage, in exact arithmetic. Every claim about a setup rests on this.
pub spec fn Adjustment.output(self, first: Int, second: Int) -> Int {
  match self {
    :scale(scale) => first * scale.percent / 100
    :flip => 0 - first
    :limit(limit) => max(limit.low, min(first, limit.high))
    :threshold(threshold) => if first < threshold.level { 0 } else { 1 }
    :combine(combine) => match combine.using {
      :sum => first + second
      :difference => first - second
      :min => if first < second { first } else { second }
      :max => if first < second { second } else { first }
    }
  }
}
