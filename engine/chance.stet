// Every random choice comes from the id of the particle that it's about. An id depends only on the
// particle's ancestry, and never on its lane, on other emitters or on births that were skipped.
//
// Any change here, or to the order of a caller's draws, changes every effect that users have made.
import fnv
import splitmix

// The root of an emitter's ids. It comes from the name, since a position in the list would change
// when another emitter was put in front.
pub fn emitter_id(name: Str, seed: u64) -> u64 { fnv.hash_64(name) ^ splitmix.mix(seed) }

// The id of an emitter's nth particle, or of the nth piece of a particle that bursts.
pub inline fn child_id(parent: u64, nth: Size) -> u64 {
  // Without the inner mix, children's ids would be the parent's own draws.
  splitmix.mix(splitmix.mix(~parent) +% u64(nth) *% splitmix.increment)
}

// The numbers from `low` to `high`. Each particle picks one of them, with even odds.
pub data Between { low: F32, high: F32 }

pub fn Between.new(low: F32, high: F32) -> Between { Between { low, high } }

pub fn Between.exactly(value: F32) -> Between { Between(value, value) }

// The number that's a fraction of the way from `low` to `high`.
pub inline fn Between.at(self, fraction: F32) -> F32 { @low + (@high - @low) * fraction }

// The bits for the nth choice at a particle's birth.
pub inline fn draw(id: u64, nth: Size) -> u32 {
  var state = id +% u64(nth) *% splitmix.increment
  u32(splitmix.next(edit state) >> 32)
}

// Picks a number from a range of this width whose middle is zero.
pub inline fn scatter(bits: u32, width: F32) -> F32 { (fraction_of(bits) - 0.5) * width }

// In flight, a particle's stream has 32 bits, since vectors multiply those quickly. Its state moves
// on by this step, and `scrambled` turns each state into random bits.
pub const lane_stream_step: u32 = 0x9e37_79b9

// This is MurmurHash3's finalizer.
pub inline fn scrambled(state: u32) -> u32 {
  var bits = (state ^ (state >> 16)) *% 0x85eb_ca6b
  bits = (bits ^ (bits >> 13)) *% 0xc2b2_ae35
  bits ^ (bits >> 16)
}

// Turns random bits into a number that's at least 0 and less than 1.
pub inline fn fraction_of(bits: u32) -> F32 { F32(i32(bits >> 8)) * F32(1.0 / 16_777_216.0) }
