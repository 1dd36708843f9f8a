// The numbers that a step of one kind of particle needs, and that are the same at every step.
import ./effect { Motion }
import ./geometry { Point }
import ./stage { Stage }

// About how long a gust of flutter lasts.
const gust_seconds: F32 = 0.25

pub data Dynamics {
  seconds: F32,
  steps_per_second: F32,
  gravity: Point,
  flutters: Bool,
  gust_kept: F32,
  gust_added: F32,
}

pub fn Dynamics.of(stage: Stage, motion: Motion) -> Dynamics {
  seconds = 1.0 / stage.steps_per_second
  gust_kept = gust_seconds / (gust_seconds + seconds)
  Dynamics {
    seconds,
    steps_per_second: stage.steps_per_second,
    gravity: stage.gravity * motion.weight,
    flutters: motion.flutter > 0.0,
    gust_kept,

    // A draw has a variance of 1/12, so this gives gusts a standard deviation of `flutter`.
    gust_added: motion.flutter * (12.0 * (1.0 - gust_kept * gust_kept)).sqrt(),
  }
}
