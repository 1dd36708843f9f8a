// The air at one moment. Wind and swirls move the air, and drag makes particles follow it.
import ./geometry { Point }
import ./keyframes { number_at, point_at }
import ./stage { Stage }

pub data Air { wind: Point, vortices: List<Vortex>, drag: F32 }

// A swirl at one moment.
pub data Vortex { center: Point, radius_squared: F32, strength: F32 }

pub fn Air.at(stage: Stage, frame: F64) -> Air {
  vortices = stage.swirls.map(swirl => Vortex {
    center: point_at(swirl.center, frame) else panic("a checked swirl has a center"),
    radius_squared: swirl.radius * swirl.radius,
    strength: 2.0 * swirl.radius
      * (number_at(swirl.speed, frame) else panic("a checked swirl has a speed")),
  })

  Air {
    wind: point_at(stage.wind, frame) else Point {},
    vortices,
    drag: number_at(stage.drag, frame) else 1.0,
  }
}

// Particles move through the air as it is halfway between two steps.
pub fn Air.during(stage: Stage, step: Int) -> Air {
  Air.at(stage, (F64(step) + 0.5) / F64(stage.steps_per_frame))
}

// The air is still at the center and fastest at the radius, and fades with distance beyond that.
pub inline fn Vortex.wind_at(self, position: Point) -> Point {
  outward = position - @center
  outward.quarter_turn() * (@strength / (outward.dot(outward) + @radius_squared))
}
