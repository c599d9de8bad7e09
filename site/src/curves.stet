// Goes smoothly from 0 to 1 as `value` goes from `from` to `to`, which may be the smaller.
pub fn ramp(value: F64, from: F64, to: F64) -> F64 {
  part = ((value - from) / (to - from)).clamp(0.0, 1.0)
  part * part * (3.0 - 2.0 * part)
}

// Is 1 at the middle, and falls smoothly to 0 at `reach` on either side.
pub fn hump(distance: F64, reach: F64) -> F64 { max(0.0, 1.0 - (distance / reach).powi(2)).powi(2) }

expect ramp(1.0, 2.0, 4.0) == 0.0 and ramp(3.0, 2.0, 4.0) == 0.5 and ramp(1.0, 4.0, 2.0) == 1.0
expect hump(0.0, 2.0) == 1.0 and hump(-1.0, 2.0) == 0.5625 and hump(3.0, 2.0) == 0.0
