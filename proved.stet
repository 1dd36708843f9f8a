// Rules that compare two effects. A Timeline's frame is proved to be `frame_of(played_to(…))`.
import ./engine/frame { frame_of }
import ./engine/plan { Plan }
import ./engine/slot { pages_of }
import ./engine/stage { without_emitters }
import ./engine/world { are_alone, played_to, plays_as_if_alone }

// Take two effects that differ only in their other emitters, and perhaps in their length and limit.
// While the emitter that they share has had no birth skipped in either, each generation of its
// particles is the same in both, bit for bit and lane for lane.
// - Drawing those lanes as a layer is only tested.
pub proof fn emitters_are_independent(a: Plan, b: Plan, in_a: Size, in_b: Size, number: Size) {
  require identical(without_emitters(a.effect), without_emitters(b.effect))
  require a.stage.runs_per_page == b.stage.runs_per_page
  require in_a < a.effect.emitters.size, in_b < b.effect.emitters.size
  require identical(a.effect.emitters[in_a], b.effect.emitters[in_b])

  claim if played_to(a, number) is some(first)
      and played_to(b, number) is some(second)
      and first.is_sound(a)
      and second.is_sound(b)
      and frame_of(first, a) returns first_frame
      and frame_of(second, b) returns second_frame
      and first_frame.layers[in_a].skipped == 0
      and second_frame.layers[in_b].skipped == 0 {
    every at, kind in a.kinds {
      every other_at, other in b.kinds {
        if (kind.emitter, other.emitter) == (in_a, in_b)
            and kind.breed.generation == other.breed.generation {
          identical(kind.breed, other.breed)
            and identical(pages_of(first.slots, at), pages_of(second.slots, other_at))
        }
      }
    }
  }

  // Each effect by itself plays its emitters as if they were alone.
  plays_as_if_alone(a, number)
  plays_as_if_alone(b, number)
  if played_to(a, number) is some(first) and played_to(b, number) is some(second) {
    // Both have the pages that the emitter would have alone.
    unfold are_alone(first.slots, first.tallies, a, number * a.effect.steps_per_frame)
  }
}
