import ../tests/plain
import ../tests/samples { Trace }

// Scaling a fraction up to 65 bits makes the products in the comparison pass 128.
fn area(numerator: u8, denominator: u8, is_scaled: Bool) -> Area {
  divisor = i128(denominator) + 1
  scale: i128 = if is_scaled { (1 << 57) - 1 } else { 1 }
  Area {
    whole: numerator / divisor,
    remainder: numerator % divisor * scale,
    divisor: divisor * scale,
  }
}

test "areas compare as fractions do" (a: u8, b: u8, c: u8, d: u8, is_scaled: Bool) {
  expect area(a, b, is_scaled).is_less(area(c, d, true))
    == (Int(a) * (Int(d) + 1) < Int(c) * (Int(b) + 1))
}

test "estimates find what rotating finds" (trace: Trace, size: u8, seed: Int) {
  corners = plain.hull(samples.trace(trace, 1 + seed.floor_mod(8000), 1 + size, seed))
  if corners.size >= 2 { expect tightest(corners) == rotate(corners) }
}
