// Shares of a group of customers, and how far apart two of them are.
//
// The arithmetic is exact. Floats would round some halves the wrong way, such as the high end of
// the interval between 1 of 6 and 11 of 14, which is 86.75 points.
import big { Integer }

pub data Share { part: Size, whole: Size } where part <= whole

// A percentage, or a number of percentage points, rounded to tenths with halves away from zero.
pub type Tenths = Int where -1000 <= it <= 1000

// Returns none if the group is empty.
pub fn Share.rate(self) -> Tenths? { @part.mul_div(1000, @whole, :half_up) }

// The trial's rate less the control's. Returns none if either group is empty.
pub fn difference(control: Share, trial: Share) -> Tenths? {
  tenths = try scaled_difference(control, trial)
    .mul_int(1000)
    .div_rounded(product(control.whole, trial.whole), :half_up)
  tenths.to_int() else panic("two rates are at most 100 points apart")
}

// The trial's share less the control's, times both wholes.
fn scaled_difference(control: Share, trial: Share) -> Integer {
  product(trial.part, control.whole).sub(product(control.part, trial.whole))
}

fn product(a: Int, b: Int) -> Integer { Integer.from_int(a).mul_int(b) }

// Agresti and Caffo's interval for the trial's share less the control's. Its ends are
// (center ± √margin_squared) / denominator.
pub type Interval { center: Integer, margin_squared: Integer, denominator: Integer }

// `z_hundredths` is the margin in hundredths of a standard error, so 196 gives the 95% interval.
// Returns none if either group is empty.
pub fn interval(control: Share, trial: Share, z_hundredths: Int) -> Interval? {
  if control.whole == 0 or trial.whole == 0 { return none }

  a = Share { part: control.part + 1, whole: control.whole + 2 }
  b = Share { part: trial.part + 1, whole: trial.whole + 2 }
  wholes = product(a.whole, b.whole)
  variance = scaled_variance(a, b.whole).add(scaled_variance(b, a.whole))
  Interval {
    center: scaled_difference(a, b).mul(wholes).mul_int(100),
    margin_squared: variance.mul(wholes).mul(product(z_hundredths, z_hundredths)),
    denominator: wholes.mul(wholes).mul_int(100),
  }
}

// One side's p(1 − p) / m, times the cubes of both wholes.
fn scaled_variance(side: Share, other_whole: Int) -> Integer {
  product(side.part, side.whole - side.part).mul(Integer.from_int(other_whole).pow(3))
}

pub fn Interval.leaves_out_zero(self) -> Bool { @center.mul(@center).compare(@margin_squared) > 0 }

// The low and high ends, kept within 100 points of zero.
pub fn Interval.ends(self) -> (Tenths, Tenths) {
  mirrored = Interval { ..self, center: @center.neg() }
  (-mirrored.high_end(), @high_end())
}

// Rounds by counting how many of the halves from -999.5 to 999.5 tenths the end has passed.
fn Interval.high_end(self) -> Tenths {
  passed = 2000.partition_point(index => {
    half = 2 * index - 1999
    order = @compare_high_end(half, 2000)
    order > 0 or (order == 0 and half > 0)
  })

  passed - 1000
}

// Returns -1, 0 or 1 as the unrounded high end is below, at or above `part / whole`.
fn Interval.compare_high_end(self, part: Int, whole: Int) -> Int {
  distance = @denominator.mul_int(part).sub(@center.mul_int(whole))
  if distance.negative { return 1 }
  @margin_squared.mul(product(whole, whole)).compare(distance.mul(distance))
}
