// Why the shuffles multiply and divide. How their patterns are made isn't proved: the build checks
// where each one moves every bit, and the proofs start from that.
part of block

// One of the bits that a pattern looks at in this byte is set.
spec fn picks(half: Half, byte: u8, bit: u8) -> Bool {
  opaque
  any k in 0..8 { has_bit(bit, k) and has_number(half, 8 * Int(byte % 64) + k) }
}

proof fn picks_from_bytes(half: Half, bytes: [u8; 64], byte: u8, bit: u8) {
  require every k in 0..64 { bytes[k] == u8.wrap(half[k >> 3] >> (8 * (k & 7))) }
  claim is_picked(bytes, byte, bit) == picks(half, byte, bit)
}

// The byte and the bit pick out just this number.
fn is_only(byte: u8, bit: u8, n: Int) -> Bool {
  0 <= n < 512 and Int(byte) == n / 8 and bit == u8(1) << (n % 8)
}

spec fn StretchPattern.gives(self, n: Int, lower: Half) -> Bool {
  0 <= n <= largest_number and @sets(n) and picks(lower, @byte[n / 8], @bit[n / 8])
}

spec fn SmallStretch.gives(self, n: Int, partners: Partners) -> Bool {
  @pattern.gives(n, partners[@factor])
}

fn StretchPattern.sets(self, n: Number) -> Bool { (@set[n / 8] >> (n % 8)) & 1 == 1 }

// Each bit that it sets is a multiple of the factor, and comes from the other factor's bit.
fn StretchPattern.only_multiplies(self, factor: Number) -> Bool {
  factor >= 2 and every n in 0..largest_number + 1 {
    not @sets(n) or n % factor == 0 and is_only(@byte[n / 8], @bit[n / 8], n / factor)
  }
}

proof fn stretch_multiplies(pattern: StretchPattern, n: Number, factor: Number, lower: Half) {
  require pattern.only_multiplies(factor)
  claim pattern.gives(n, lower) == (pattern.sets(n) and is_multiple(n, factor, lower))
}

fn is_large_stretch(pattern: StretchPattern, factor: Number) -> Bool {
  pattern.only_multiplies(factor)
    and every n in 0..largest_number + 1 { n % factor != 0 or pattern.sets(n) }
}

fn are_large_stretches(patterns: [StretchPattern]) -> Bool {
  patterns.size == largest_number / 2 - largest_small_factor and every at in 0..patterns.size {
    is_large_stretch(patterns[at], largest_small_factor + 1 + at)
  }
}

proof fn large_stretch_multiplies(n: Number, factor: Number, lower: Half) {
  require largest_small_factor < factor <= largest_number / 2
  claim large_stretches[factor - largest_small_factor - 1].gives(n, lower)
    == is_multiple(n, factor, lower)

  pattern = large_stretches[factor - largest_small_factor - 1]
  stretch_multiplies(pattern, n, factor, lower)
}

fn has_stretch(stretches: [SmallStretch], n: Number, factor: Int) -> Bool {
  stretches.any(stretch => stretch.factor == factor and stretch.pattern.sets(n))
}

fn are_small_stretches(stretches: [SmallStretch]) -> Bool {
  stretches.all(stretch => stretch.pattern.only_multiplies(stretch.factor))
    and every factor in 2..largest_small_factor + 1 {
      every n in 0..largest_number + 1 { n % factor != 0 or has_stretch(stretches, n, factor) }
    }
}

proof fn small_stretches_multiply(n: Number, partners: Partners) {
  claim (any stretch in small_stretches { stretch.gives(n, partners) })
    == is_small_product(n, partners)

  stretches_multiply(small_stretches, n, partners)
}

proof fn stretches_multiply(stretches: [SmallStretch], n: Number, partners: Partners) {
  require are_small_stretches(stretches)
  claim (any stretch in stretches { stretch.gives(n, partners) }) == is_small_product(n, partners)

  prove every stretch in stretches {
    stretch.gives(n, partners)
      == (stretch.pattern.sets(n) and is_multiple(n, stretch.factor, partners[stretch.factor]))
  } by {
    stretch_multiplies(stretch.pattern, n, stretch.factor, partners[stretch.factor])
  }

  prove every factor in 2..=largest_small_factor {
    if is_multiple(n, factor, partners[factor]) { has_stretch(stretches, n, factor) }
  } by {
    prove n % factor == 0
  }
}

spec fn Shrink.gives(self, n: Int, partners: [Partners; 2]) -> Bool {
  n >= 0
    and n / 64 == @largest_quotient / 64
    and picks(partners[@half][@divisor], @byte[n % 64], @bit[n % 64])
}

// It finds whether this number is a quotient.
fn Shrink.finds(self, n: Number) -> Bool {
  n / 64 == @largest_quotient / 64
    and n <= @largest_quotient
    and is_only(@byte[n % 64], @bit[n % 64], n * @divisor - 512 * @half)
}

fn Shrink.only_divides(self) -> Bool {
  @divisor >= 2
    and @divisor * @largest_quotient <= largest_number
    and every k in 0..64 { @bit[k] == 0 or @finds(@largest_quotient / 64 * 64 + k) }
}

fn has_shrink(all: [Shrink], n: Number, divisor: Int) -> Bool {
  all.any(shrink => shrink.divisor == divisor and shrink.finds(n))
}

fn are_shrinks(all: [Shrink]) -> Bool {
  all.all(shrink => shrink.only_divides())
    and (every j in 0..all.size {
      every i in 0..j { all[i].largest_quotient >= all[j].largest_quotient }
    })
    and every divisor in 2..largest_small_factor + 1 {
      every n in 0..largest_number + 1 {
        n * divisor > largest_number or has_shrink(all, n, divisor)
      }
    }
}

proof fn shrinks_are_in_order(at: Int) {
  require 0 <= at < shrinks.size
  claim every i in at..shrinks.size { shrinks[i].largest_quotient <= shrinks[at].largest_quotient }
}

proof fn shrinks_divide(n: Number, partners: [Partners; 2], least: Number) {
  claim (any shrink in shrinks { shrink.gives(n, partners) }) == is_small_quotient(n, partners)
  claim every shrink in shrinks {
    if shrink.gives(n, partners) {
      n <= shrink.largest_quotient
        and (shrink.largest_quotient < least or is_quotient_down_to(least, n, partners))
    }
  }

  all_divide(shrinks, n, partners, least)
}

proof fn all_divide(all: [Shrink], n: Number, partners: [Partners; 2], least: Number) {
  require are_shrinks(all)
  claim (any shrink in all { shrink.gives(n, partners) }) == is_small_quotient(n, partners)
  claim every shrink in all {
    if shrink.gives(n, partners) {
      n <= shrink.largest_quotient
        and (shrink.largest_quotient < least or is_quotient_down_to(least, n, partners))
    }
  }

  prove every shrink in all {
    shrink.gives(n, partners)
      == (shrink.finds(n) and is_partner(n * shrink.divisor, shrink.divisor, partners))
  } by {
    shrink_divides(shrink, n, partners)
  }

  prove every divisor in 2..=largest_small_factor {
    if is_partner(n * divisor, divisor, partners) { has_shrink(all, n, divisor) }
  }
}

proof fn shrink_divides(shrink: Shrink, n: Number, partners: [Partners; 2]) {
  require shrink.only_divides()
  claim shrink.gives(n, partners)
    == (shrink.finds(n) and is_partner(n * shrink.divisor, shrink.divisor, partners))
}
