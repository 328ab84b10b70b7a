// Variables don't affect each other's liveness, so it's found for a band of them at a time. A band
// is a set that fits in one vector register.

import ./word_sets { is_in }

pub const band_words = 4
pub const band_size = 64 * band_words

pub type Band = [u64; band_words]

pub const empty: Band = [0; band_words]

pub inline fn union(a: Band, b: Band) -> Band {
  claim every k in 0..band_words { result[k] == a[k] | b[k] }
  claim every n: Int { is_in(n, result) == (is_in(n, a) or is_in(n, b)) }

  var band = empty
  for k in 0..band_words { band[k] = a[k] | b[k] }
  band
}

pub inline fn intersection(a: Band, b: Band) -> Band {
  claim every n: Int { is_in(n, result) == (is_in(n, a) and is_in(n, b)) }

  var band = empty
  for k in 0..band_words { band[k] = a[k] & b[k] }
  band
}

pub inline fn without(a: Band, b: Band) -> Band {
  claim every k in 0..band_words { result[k] == a[k] & ~b[k] }
  claim every n: Int { is_in(n, result) == (is_in(n, a) and not is_in(n, b)) }

  var band = empty
  for k in 0..band_words { band[k] = a[k] & ~b[k] }
  band
}

pub inline fn is_empty(band: Band) -> Bool {
  claim result == (band[0] == 0 and band[1] == 0 and band[2] == 0 and band[3] == 0)
  claim if result {
    every n: Int { not is_in(n, band) }
  }

  band == empty
}

// Overwrites the first of the words. If there are too few, the rest of the band has to be empty.
pub inline fn store(band: Band, edit words: [u64]) {
  claim every at in 0..words.size {
    words[at] == if at < band_words { band[at] } else { (old words)[at] }
  }

  if words.size >= band_words {
    words[..band_words].copy_from(band)
  } else {
    for k in 0..words.size { words[k] = band[k] }
  }
}

// Whether the words are the earlier ones, with this band in place of the one that has its number.
pub proof fn is_stored(words: [u64], earlier: [u64], number: Int, band: Band) {
  require number >= 0, words.size == earlier.size
  require every at in 0..words.size {
    words[at] == if at / band_words == number { band[at % band_words] } else { earlier[at] }
  }

  claim every n in 0..64 * words.size {
    is_in(n, words)
      == if n / band_size == number {
        is_in(n - band_size * number, band)
      } else {
        is_in(n, earlier)
      }
  }
}
