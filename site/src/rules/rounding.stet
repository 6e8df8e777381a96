// How a buyer rounds the sizes of a log, and how those sizes give its volume.
import json { Json }
import ./stem { max_girth, max_length }

const max_step = 100

// Rounding adds half a step at most, so no size that's paid for is beyond these. `max_girth` is
// 318 cm across, which leaves the diameter room to spare.
const max_paid_diameter = 400
const max_paid_length = max_length + max_step

pub type Direction = down | nearest
pub type Step = Int where 1 <= it <= max_step

pub data Rounding { direction: Direction = :down, step: Step }

// Whether this rule rounds the exact size `size / scale` to `paid`. Only one number passes, since a
// size that's exactly halfway goes up.
pub spec fn Rounding.gives(self, paid: Int, size: Int, scale: Int) -> Bool {
  unit = @step * scale
  paid % @step == 0 and match @direction {
    :down => size - unit < paid * scale <= size
    :nearest => -unit < 2 * (paid * scale - size) <= unit
  }
}

// Rounds a size that's in finer units than the step, with `scale` of them to one of the step's.
pub fn Rounding.apply(self, size: Size, scale: Int = 1) -> Size {
  require 1 <= scale <= 100 and size <= 1_000_000_000
  claim @gives(result, size, scale)

  whole = @step * scale
  nudge = if @direction == :nearest { whole / 2 } else { 0 }
  (size + nudge) / whole * @step
}

// Volumes are counted in ten-thousandths of a cubic metre, the finest that a table uses.
pub const volume_units_per_m3 = 10_000
const cm3_per_volume_unit = 100

// `paid_volume` never gives this much. It shows the prover that hauling can't overflow.
pub type Volume = Int where 0 <= it <= 10_000_000

pub type Bark = Int where 0 <= it <= 10

// Which of a log's diameters gives its volume.
pub type VolumeAt = thinner_end | mean

pub data Scaling {
  bark: Bark = 0,  // Centimetres taken off the diameter.
  diameter: Rounding = Rounding { step: 1 },
  length: Rounding = Rounding { step: 10 },
  volume: Rounding = Rounding { step: 10 },
  volume_at: VolumeAt = :thinner_end,
}

pub Scaling is Json

// The diameter in centimetres that's paid for, from a girth in millimetres.
pub fn Scaling.paid_diameter(self, girth: Size) -> Size {
  require girth <= max_girth

  // It's girth ÷ π less the bark, with π to nine decimals, rounded once by the rule for diameters.
  spec ten_pi = 31_415_926_536
  claim @diameter.gives(result, max(girth * 1_000_000_000 - @bark * ten_pi, 0), ten_pi)

  // 355/113 is so near to pi that it gives the same millimetre for any girth of a tree.
  over_bark = girth * 113 / 355
  @diameter.apply(max(over_bark - @bark * 10, 0), scale: 10)
}

// The two ends are paid diameters, so the bark is already off them.
pub fn Scaling.paid_mean(self, one_end: Size, other_end: Size) -> Size {
  require one_end <= max_paid_diameter and other_end <= max_paid_diameter

  // It's half their sum, rounded by the rule for diameters again.
  claim @diameter.gives(result, one_end + other_end, 2)

  @diameter.apply(one_end + other_end, scale: 2)
}

pub fn Scaling.paid_length(self, length: Size) -> Size {
  require length <= max_length
  claim @length.gives(result, length, 1)

  @length.apply(length)
}

// A log is paid as a cylinder, by the trade's formula of 0.7854 × diameter² × length.
pub fn Scaling.paid_volume(self, diameter: Size, length: Size) -> Volume {
  require diameter <= max_paid_diameter and length <= max_paid_length

  // It's rounded once, by the rule for volumes. There are 100 cm³ to the unit.
  claim @volume.gives(result, 7854 * diameter * diameter * length, 10_000 * 100)

  cm3 = 7854 * diameter * diameter * length / 10_000
  @volume.apply(cm3, scale: cm3_per_volume_unit)
}

pub proof fn thicker_holds_no_less(scaling: Scaling, thin: Size, thick: Size, length: Size) {
  require thin <= thick <= max_paid_diameter and length <= max_paid_length
  claim scaling.paid_volume(thin, length) <= scaling.paid_volume(thick, length)
}
