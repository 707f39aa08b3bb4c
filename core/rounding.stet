// An area in floats, and how far rounding can take it.

import ./proofs/measure

// An estimate is five roundings from its area, each of which is at most one part in 2^24.
pub const tolerance: F32 = 1.0 + 1.0 / 1_048_576.0

pub inline fn rough_area(width: i32, height: i32, norm: i32) -> F32 {
  F32(width) * F32(height) / F32(norm)
}

pub proof fn is_finite(width: i32, height: i32, norm: i32) {
  require width >= 0, height >= 0, norm > 0
  claim 0.0 <= rough_area(width, height, norm) <= 1e19
  claim rough_area(width, height, norm) <= F32.infinity() * tolerance
}

// If one area is no larger than another, its estimate is within the tolerance of the other's.
pub proof fn keeps_order(
  width: i32,
  height: i32,
  norm: i32,
  other_width: i32,
  other_height: i32,
  other_norm: i32,
) {
  require width >= 0, height >= 0, norm > 0, other_width >= 0, other_height >= 0, other_norm > 0

  spec (product, other_product) = (Int(width) * height, Int(other_width) * other_height)

  require product * other_norm <= other_product * norm

  spec (rough, other_rough) =
    (rough_area(width, height, norm), rough_area(other_width, other_height, other_norm))
  claim rough <= other_rough * tolerance

  // An area of 0 is estimated exactly.
  if width == 0 or height == 0 {
    is_finite(other_width, other_height, other_norm)
    zero_is_least(width, height, norm, other_rough)
    return
  }

  // Each estimate is close to a finer one, the finer ones are nearly in order, and the tolerance
  // covers all three errors.
  is_close(width, height, norm)
  is_close(other_width, other_height, other_norm)
  ratios_keep_order(product, norm, other_product, other_norm)
  errors_add_up(rough, ratio(product, norm), ratio(other_product, other_norm), other_rough)
}

type Factor = Int where 0 < it < 1 << 31
type Product = Int where 0 < it <= 1 << 62

fn ratio(product: Product, norm: Factor) -> F64 { F64(product) / F64(norm) }

proof fn zero_is_least(width: i32, height: i32, norm: i32, other: F32) {
  require width >= 0, height >= 0, norm > 0, width == 0 or height == 0, 0.0 <= other <= 1e19
  claim rough_area(width, height, norm) <= other * tolerance

  prove rough_area(width, height, norm) <= 0.0 by { cases width == 0 }
}

proof fn is_close(width: i32, height: i32, norm: i32) {
  require width > 0, height > 0, norm > 0

  spec (rough, close) = (rough_area(width, height, norm), ratio(Int(width) * height, norm))
  claim 1e-10 <= rough <= 1e19
  claim 1e-10 <= close <= 1e19
  claim F64(rough) <= close * 1.000_000_31
  claim close <= F64(rough) * 1.000_000_31
}

proof fn errors_add_up(rough: F32, close: F64, other_close: F64, other_rough: F32) {
  require 1e-10 <= rough <= 1e19,
    1e-10 <= close <= 1e19,
    1e-10 <= other_close <= 1e19,
    1e-10 <= other_rough <= 1e19
  require F64(rough) <= close * 1.000_000_31,
    close <= other_close * 1.000_000_02,
    other_close <= F64(other_rough) * 1.000_000_31
  claim rough <= other_rough * tolerance
}

proof fn ratios_keep_order(
  product: Product,
  norm: Factor,
  other_product: Product,
  other_norm: Factor,
) {
  require product * other_norm <= other_product * norm, other_product < 1 << 62
  claim ratio(product, norm) <= ratio(other_product, other_norm) * 1.000_000_02

  if other_product >= other_norm {
    large_ratios_keep_order(product, norm, other_product, other_norm)
  } else {
    // Fractions below 1 are scaled up first.
    large_ratios_keep_order(product * (1 << 31), norm, other_product * (1 << 31), other_norm)
    scales(product, norm)
    scales(other_product, other_norm)
    scale_cancels(
      ratio(product, norm),
      ratio(product * (1 << 31), norm),
      ratio(other_product * (1 << 31), other_norm),
      ratio(other_product, other_norm),
    )
  }
}

const two_to_30 = F64(1 << 30)
const two_to_31 = F64(1 << 31)

proof fn scales(product: Factor, norm: Factor) {
  claim 1e-10 <= ratio(product, norm) <= 1e19
  claim 1e-10 <= ratio(product * (1 << 31), norm) <= 1e19
  claim ratio(product, norm) * two_to_31 <= ratio(product * (1 << 31), norm) * 1.000_000_001
  claim ratio(product * (1 << 31), norm) <= ratio(product, norm) * two_to_31 * 1.000_000_001
}

proof fn scale_cancels(low: F64, scaled_low: F64, scaled_high: F64, high: F64) {
  require 1e-10 <= low <= 1e19,
    1e-10 <= scaled_low <= 1e19,
    1e-10 <= scaled_high <= 1e19,
    1e-10 <= high <= 1e19
  require low * two_to_31 <= scaled_low * 1.000_000_001, scaled_low <= scaled_high * 1.000_000_01
  require scaled_high <= high * two_to_31 * 1.000_000_001
  claim low <= high * 1.000_000_02
}

// The prover relates a float to a whole number, and not to a fraction. So this scales the larger
// fraction up until it has at least 30 whole bits, and compares both with those.
proof fn large_ratios_keep_order(
  product: Product,
  norm: Factor,
  other_product: Product,
  other_norm: Factor,
) {
  require product * other_norm <= other_product * norm, other_norm <= other_product < 1 << 62
  claim ratio(product, norm) <= ratio(other_product, other_norm) * 1.000_000_01

  scale = if other_product >= (1 << 30) * other_norm { 1 } else { 1 << 30 }
  whole = other_product * scale / other_norm
  prove 1 << 30 <= whole < 1 << 62 by { cases scale == 1 }
  prove whole * other_norm <= other_product * scale < (whole + 1) * other_norm
  measure.fractions_in_order(product, norm, other_product, other_norm, whole + 1, scale)
  compares_with_whole(product, norm, whole + 1)
  compares_with_whole(other_product, other_norm, whole)
  is_next(ratio(product, norm), ratio(other_product, other_norm), whole)
}

proof fn compares_with_whole(product: Product, norm: Factor, whole: Product) {
  spec close = ratio(product, norm)
  claim 1e-10 <= close <= 1e19
  claim if product <= whole * norm { close <= F64(whole) * 1.000_000_001 }
  claim if whole * norm <= product { F64(whole) <= close * 1.000_000_001 }
  claim if product * (1 << 30) <= whole * norm { close <= F64(whole) / two_to_30 * 1.000_000_001 }
  claim if whole * norm <= product * (1 << 30) { F64(whole) / two_to_30 <= close * 1.000_000_001 }
}

proof fn is_next(low: F64, high: F64, whole: Product) {
  require 1 << 30 <= whole < 1 << 62, 1e-10 <= low <= 1e19, 1e-10 <= high <= 1e19
  claim if low <= F64(whole + 1) * 1.000_000_001 and F64(whole) <= high * 1.000_000_001 {
    low <= high * 1.000_000_01
  }

  claim if low <= F64(whole + 1) / two_to_30 * 1.000_000_001
      and F64(whole) / two_to_30 <= high * 1.000_000_001 {
    low <= high * 1.000_000_01
  }
}
