// Peels dusty logos. Only inputs this large fill the pool and wear out its lists.

import random
import ../bench/artwork { Logo }
import ./support/textbook { check }

fn main() {
  var rng = random.new(2)
  check(
    "the largest traced badge",
    Logo.badge.on_page(1_200_000, edit rng).trace(2_200_000) + artwork.dust(1_200_000, edit rng),
    40,
  )
  for logo in Logo.all {
    check(
      "scanned {logo.name}",
      logo.on_page(1000, edit rng).scan() + artwork.dust(1000, edit rng),
      40,
    )
    check(
      "traced {logo.name}",
      logo.on_page(150_000, edit rng).trace(250_000) + artwork.dust(150_000, edit rng),
      70,
    )
  }
}
