// Sums up a piece of a payload in 32 bits.
//
// Each word is multiplied by a weight of its own, and the digest is the top half of the total. If
// the weights are random, any two pieces have the same digest about once in 2^32.
//
// It mustn't be a CRC, a plain sum or any other checksum that a payload may carry. Frames that end
// in their own would all have the same digest.

const word_size = 4

// These are SHA-512's first constants, which are as good as random.
const weights: [u64; 16] = [
  0x428a_2f98_d728_ae22, 0x7137_4491_23ef_65cd, 0xb5c0_fbcf_ec4d_3b2f, 0xe9b5_dba5_8189_dbbc,
  0x3956_c25b_f348_b538, 0x59f1_11f1_b605_d019, 0x923f_82a4_af19_4f9b, 0xab1c_5ed5_da6d_8118,
  0xd807_aa98_a303_0242, 0x1283_5b01_4570_6fbe, 0x2431_85be_4ee4_b28c, 0x550c_7dc3_d5ff_b4e2,
  0x72be_5d74_f27b_896f, 0x80de_b1fe_3b16_96b1, 0x9bdc_06a7_25c7_1235, 0xc19b_f174_cf69_2694,
]

// The mask goes over each word, so it changes both the digest and which other pieces share it.
pub fn digest(bytes: [u8], mask: u32) -> u32 {
  require bytes.size <= 64, bytes.size % word_size == 0
  claim result == total_of(bytes, mask, bytes.size / 4) >> 32

  var total: u64 = 0
  for word in 0..bytes.size / word_size {
    invariant total == total_of(bytes, mask, word)

    total = total +% weighed(bytes.load_le32(word * word_size) ^ mask, word)
  }

  u32(total >> 32)
}

inline fn weighed(value: u32, word: Int) -> u64 {
  require 0 <= word < 16

  u64(value) *% weights[word]
}

spec fn total_of(bytes: [u8], mask: u32, count: Int) -> u64 {
  if count <= 0 or count > 16 or 4 * count > bytes.size { return 0 }
  total_of(bytes, mask, count - 1) +% weighed(bytes.load_le32(4 * (count - 1)) ^ mask, count - 1)
}

// A change to one byte always changes the digest.
pub proof fn shows_change(a: [u8], b: [u8], mask: u32, at: Size) {
  require a.size == b.size, a.size <= 64, a.size % 4 == 0, at < a.size
  require every i in 0..a.size { (a[i] != b[i]) == (i == at) }
  claim digest(a, mask) != digest(b, mask)

  totals_are_apart(a, b, mask, at, a.size / 4)
}

// Whether two totals have different top halves, whatever is later added to both.
spec fn are_apart(a: u64, b: u64) -> Bool { a -% b >= 1 << 32 and b -% a >= 1 << 32 }

proof fn totals_are_apart(a: [u8], b: [u8], mask: u32, at: Size, count: Size) {
  require a.size == b.size, a.size <= 64, 4 * count <= a.size
  require every i in 0..a.size { (a[i] != b[i]) == (i == at) }
  claim if at < 4 * count {
    are_apart(total_of(a, mask, count), total_of(b, mask, count))
  } else {
    total_of(a, mask, count) == total_of(b, mask, count)
  }

  decreases count

  if count == 0 { return }
  word = count - 1
  totals_are_apart(a, b, mask, at, word)
  if word == at / 4 {
    words_are_apart(a.load_le32(4 * word), b.load_le32(4 * word), mask, word, at % 4)
  }
}

proof fn words_are_apart(a: u32, b: u32, mask: u32, word: Int, byte: Int) {
  require 0 <= word < 16, 0 <= byte < 4, a != b, (a ^ b) & ~(u32(0xff) << (8 * byte)) == 0
  claim are_apart(weighed(a ^ mask, word), weighed(b ^ mask, word))

  (high, low) = (max(a ^ mask, b ^ mask), min(a ^ mask, b ^ mask))
  step = u8.wrap((high - low) >> (8 * byte))
  prove step != 0 and high - low == u32(step) << (8 * byte) by bits
  prove weighed(high, word) -% weighed(low, word) == weighed(high - low, word)
  weights_show_each_byte(step, word, byte)
}

// This is all that the proof needs of the weights.
proof fn weights_show_each_byte(step: u8, word: Int, byte: Int) {
  require step != 0, 0 <= word < 16, 0 <= byte < 4
  claim are_apart(weighed(u32(step) << (8 * byte), word), 0) by bits
}
