// A sensor's ranges, and how far its readings wander.
import json { Json }
import ./names { Name }
import ./spans { Span }

// This is enough for the raw output of a 24-bit load cell.
pub type Reading = Int where -100_000_000 <= it <= 100_000_000

pub data Range is Json { low: Reading, high: Reading }

pub fn Range.span(self) -> Span { Span(@low, @high) }

pub type Tremor = Int where 0 <= it <= 100_000_000

// `device` is what the hardware can report, and `practice` is the range of motion. A reading may
// wander by `tremor` either way, as far as the device goes.
pub data Sensor { name: Name, device: Range, practice: Range, rest: Reading, tremor: Tremor = 0 }
  where device.low <= practice.low <= rest <= practice.high <= device.high,
    "rest must be inside practice, and practice inside device",
    practice.low <= max(rest - tremor, device.low)
      and min(rest + tremor, device.high) <= practice.high,
    "the shake of rest must be inside practice"

// Leaving out a tremor of 0 also keeps the fingerprints of setups from before there was one.
pub Sensor is Json { omits_defaults = true }

// The reading in the shake of `center` that's nearest to `target`, which is on the device.
pub fn Sensor.toward(self, center: Int, target: Int) -> Int {
  claim result == @nearest(center, target)

  target.clamp(center - @tremor, center + @tremor)
}

pub spec fn Sensor.nearest(self, center: Int, target: Int) -> Int {
  max(center - @tremor, min(target, center + @tremor))
}

pub fn Sensor.shake(self, center: Int) -> Span {
  Span(@toward(center, @device.low), @toward(center, @device.high))
}

// Whether `reading` is in the shake of `center`.
pub spec fn Sensor.shakes_to(self, center: Int, reading: Int) -> Bool {
  @device.low <= reading <= @device.high and center - @tremor <= reading <= center + @tremor
}
