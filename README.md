# particles
This Stet package moves sparks and confetti in two dimensions, for an animator who needs a shot to look the same tomorrow as when the client approved it. You describe emitters, wind, swirls, drag and obstacles, and then ask for frames in any order. A frame is the same, bit for bit, whether you play, jump or rewind to it.

Each frame tells you where its particles are and how they look, and your program draws them. The package uses no clock, file or outside source of randomness.

It's proved that a frame doesn't depend on how you got to it, and that it never has more particles than your limit. How particles move and bounce is only tested. [What's proved](#whats-proved) has the details, and [Limits](#limits) says where the package may surprise you.

## Getting started
Make a program, and add the package to it:

    stet new shot tool empty
    cd shot
    stet add PATH/TO/THIS/FOLDER studio/particles

Put this in src/main.stet. It describes an `Effect` in which confetti is fired into a rising wind, makes a `Timeline` of that, and jumps back and forth in it.

```stet
import studio/particles { Between, Burst, Color, Effect, Emitter, Keyframe, Look, Motion, Obstacle, Point, Timeline }

fn main() {
  confetti = Emitter {
    name: "confetti",
    count: 500,
    duration: 10,
    position: Point(640.0, 600.0),
    motion: Motion { spread: 50.0, speed: Between(700.0, 1200.0), life: Between(4.0, 5.0), flutter: 300.0 },
    look: Look { colors: [Color(0xff4d6d), Color(0xffc233)] },
    bursts: [Burst { count: 3, chance: 0.2 }],
  }

  effect = Effect {
    frame_count: 150,
    emitters: [confetti],
    wind: [Keyframe(0, Point(0.0, 0.0), :smooth), Keyframe(60, Point(120.0, 0.0))],
    obstacles: [Obstacle { shape: :floor(700.0) }],
  }

  // Frame 90 is the same both times.
  var timeline = Timeline(effect, memory_budget: 64 << 20)
  for number in [90, 30, 90] {
    frame = timeline.frame(number)
    first = frame.layers[0].particles[0]
    Console.print("{number}: {frame.particle_count()} particles, the first at {first.position}")
  }

  if timeline.bounds() is some(bounds) { Console.print("It all fits in {bounds}") }
}
```

Then `stet run` prints this:

```text
90: 677 particles, the first at Point { x: 1000.257, y: 556.7673 }
30: 500 particles, the first at Point { x: 493.8189, y: 215.0132 }
90: 677 particles, the first at Point { x: 1000.257, y: 556.7673 }
It all fits in Bounds { top_left: Point { x: -35.08183, y: -44.345398 }, bottom_right: Point { x: 1982.786, y: 703.99976 } }
```

## What you define
The y axis points down, speeds are per second, and angles are degrees clockwise from up. The defaults suit pixels. A frame is simulated in *steps*, two by default. [engine/effect.stet](engine/effect.stet) explains every setting.

- An `Effect` is the whole shot. It sets the length, frame rate, shutter, gravity, keyframed wind and drag, and the particle limit, which is 100,000 by default.
- An `Emitter` says where and when particles are born, how many, and with what priority. Its path, aim and rate can be keyframed. Its name and seed pick the take, so renaming it changes its particles.
- A `Motion` gives particles their direction, speed, life, weight, drag and flutter.
- A `Look` gives them a palette, tints over their life, a size and a spin.
- A `Burst` is what a particle turns into when it lands. Its pieces can burst in turn.
- A `Swirl` is a whirl of air, with a keyframed center and speed.
- An `Obstacle` is a floor, a slanted wall, a box or a circle, with a bounce and a friction. It stands still, and stops any particle that's born in the open. A particle that's born inside a box or a circle is free to leave.

## What you get
- `Timeline(effect, memory_budget)` makes a timeline. To make jumps quick, it keeps *checkpoints*, which take at most that many bytes, or 256 MiB by default. It fails with `InvalidEffect`, which names the bad setting. After you edit an effect, make a new timeline.
- `timeline.frame(number)` returns the frame's bounds, and a layer of particles for each emitter. Each particle has an id, position, streak, color, size, angle and age. It fails with `NoSuchFrame` if the number is outside the effect.
- `timeline.bounds()` returns the bounds of all the frames together. The first call plays the frames that haven't been reached yet.
- `timeline.usage()` returns the checkpoints' count and bytes, and the number of frames simulated so far.
- `frame.skipped()` counts the births that were skipped at the particle limit so far. Each layer has its own `born` and `skipped`.
- `frame.fingerprint()` returns a hash that you can note when the client approves a shot, and compare later.

## A sparkler
An emitter can follow a `path`, turn by an `aim`, pour at a `rate`, and let its particles `inherit` some of the path's velocity. This one writes a Z, and then sputters out.

```stet
import studio/particles { Between, Color, Effect, Emitter, Keyframe, Look, Motion, Point, Timeline }

fn main() {
  sparkler = Emitter {
    name: "sparkler",
    count: 10_000,  // With a rate, this is the most that are ever due.
    rate: [Keyframe(0, 0.0, :smooth), Keyframe(10, 900.0, :hold), Keyframe(70, 900.0), Keyframe(90, 0.0)],
    path: [
      Keyframe(10, Point(400.0, 200.0), :smooth),
      Keyframe(30, Point(800.0, 200.0), :smooth),
      Keyframe(50, Point(400.0, 500.0), :smooth),
      Keyframe(70, Point(800.0, 500.0)),
    ],
    inherit: 0.1,
    aim: [Keyframe(0, 0.0), Keyframe(90, 720.0)],
    motion: Motion { spread: 240.0, speed: Between(5.0, 40.0), life: Between(1.5, 2.5), weight: 0.02 },
    look: Look { colors: [Color(0xfff3c4)], size: Between(2.0, 4.0), end_scale: 0.0 },
  }

  var timeline = Timeline(Effect { frame_count: 150, emitters: [sparkler] })
  for number in [20, 70, 100] {
    frame = timeline.frame(number)
    Console.print("{number}: {frame.layers[0].born} born, and {frame.particle_count()} shown")
  }
}
```

- Keys work as wind's do, and are in the effect's frames. Editing after a key never changes a frame before it, so you can rework the end of an approved shot.
- Each particle takes its place, aim and inherited velocity from the moment when it's due, so a fast trail has no clumps. A hold's jump flings nothing and leaves no trail.
- With a path, no particle is shown before that moment. It counts as born, and takes its room, from the start of that step.
- A rate is in particles a second, and is added up from the emitter's start frame. Its `duration` has to be 0.

## Handwriting
With `curved`, a path's linear stretches become curves. It's still at each key on that key's frame, but its velocity doesn't jump there, so a few keys make a loop, and inherited sparks leave no gaps.

```stet
import studio/particles { Effect, Emitter, Keyframe, Point, Timeline }

fn main() {
  pen = Emitter {
    name: "pen",
    count: 2_000,
    duration: 40,
    path: [
      Keyframe(0, Point(400.0, 500.0)),
      Keyframe(8, Point(520.0, 440.0)),
      Keyframe(16, Point(580.0, 260.0)),
      Keyframe(24, Point(500.0, 260.0)),
      Keyframe(32, Point(560.0, 440.0)),
      Keyframe(40, Point(680.0, 500.0)),
    ],
    curved: true,
    inherit: 0.4,
  }

  var timeline = Timeline(Effect { frame_count: 90, emitters: [pen] })
  Console.print("{timeline.frame(20).particle_count()} sparks at the top of the loop")
}
```

Editing after a key still never changes a frame before it. So unlike most splines, this one doesn't look ahead:
- **A corner is rounded after its key.** The path overshoots a sharp turn, or a pause between two equal keys, and comes back. To stop dead, use a hold.
- **The first of a run of linear stretches is straight,** as a lone one is. To bend it too, put a key before it, and start the emitter after that.
- Smooth and hold stretches stay as they are, and the velocity may jump where a run starts or ends.

The curve is a cubic Hermite spline. Each stretch leaves its key at the velocity that the path arrived with, and reaches the next at the velocity of a parabola through that key and the two before it. The acceleration can jump, so flung sparks may trace scallops. Two limits keep the curve from swinging wide:
- The velocity that it arrives with differs from the straight stretch's by no more than that stretch's speed.
- If the velocity that it leaves with differs by enough to go twice the longer of this stretch and the one before, it sheds that difference in the time which that would take, and not over the whole stretch.

So it's never further from where the straight path would be than 4/9 of that longer length, apart from rounding to 32 bits.

## The demo
[demo/celebration.stet](demo/celebration.stet) has two confetti cannons and a shower of sparks. This draws any of its frames, from 0 to 239:

    stet build demo/main.stet -o tmp/demo
    tmp/demo 110 > tmp/frame.svg

## What's proved
The compiler proves the rules below. They hold for every effect that's accepted, and every call that returns. The claims are in [particles.stet](particles.stet), unless another file is named.
- **Any way to a frame.** You can ask for every frame of the effect, and no other. It's bit for bit what playing straight from the start gives, whatever you asked for before and whatever the budget. That a later version gives the same is only tested.
- **Bounds.** A frame's bounds hold each of its particles at its full size, at both ends of its streak. The effect's bounds do that for every frame, and are the same whatever you asked for first. This holds to 32-bit precision, for particles whose numbers are finite and whose size isn't negative. That all are like that, and that the bounds are no larger than they need be, is only tested.
- **The limit.** There are never more particles than the limit, in a frame or between two. No birth is skipped while there's room. Among the births of one step, lower priorities are skipped first, but a living particle never makes way for a birth ([engine/arrivals.stet](engine/arrivals.stet)). The proof relies on the order of priorities, which is checked at every step. How ties go is only tested.
- **The counts.** If an emitter has no bursts, its layer's `born` plus `skipped` is exactly the number that are due by the end of the frame's first step. With bursts, it's at least that. How a layer splits that total between the two, and that it counts every piece of a burst, are only tested.
- **Rates.** The number that a rate has made due is the rate added up over time and rounded up, until the count runs out. It never falls, doesn't grow while the keys hold the rate at 0, and up to a key doesn't depend on any later one ([engine/proofs/rate.stet](engine/proofs/rate.stet)). The proof adds up by the same formulas as the engine, so that those are right is only tested. So is each particle's moment within its step.
- **Curves.** Only a linear stretch that follows another linear one has a curve, and every such stretch does. The curves before a key don't depend on its ease or on any later key ([engine/proofs/curve.stet](engine/proofs/curve.stet)). That they go through the keys with no corner, and that particles follow them just when `curved` is on, are only tested.
- **Other emitters.** Adding, removing or reordering other emitters, or changing the effect's length or limit, leaves an emitter's particles the same, bit for bit. That holds for as long as its layer has skipped nothing, with or without the change ([proved.stet](proved.stet)). It's proved of the particles in the engine, and only tested of the layer that you get.
- **The budget.** The checkpoints' estimated sizes never add up to more than the budget ([engine/checkpoints.stet](engine/checkpoints.stet)). That each estimate covers the real memory is only tested.

None of this proves that particles move, bounce, burst or expire as they should, or that a frame lists all that it should. The proofs also take it that a loop on several cores gives what it would on one.

## What's only tested
The rules below are checked on examples and on generated effects, by `stet test --scripts`.
- **The same tomorrow.** The 500 shots in [approved/](approved/shots.stet) use every setting. All their frames, bounds and counts have to match recorded fingerprints, with AVX2 and with AVX-512, and 120 of them without vectors too. The demo's and the session's are also recorded, and the demo's are checked on one core and on several. All 500 also matched as JavaScript and as Wasm, when those were run by hand. Only a mend that's [listed below](#if-an-approved-shot-has-changed) may rewrite a fingerprint. Other recorded shots come near those faults without showing them ([tests/unchanged.tests](tests/unchanged.tests)). No processor but x86-64 has been tried.
- **Memory.** Each checkpoint's size is compared with what it asks of the heap, and with Stet's own estimate of how the allocator rounds that. That estimate leaves out a list's spare room, so the list of checkpoints and the live particles' pages are checked for that separately. The allocator may also hold on to freed memory, which added up to 10% of the budget when it was measured by hand.
- **Obstacles.** Particles that are born in the open stay out of generated obstacles at any speed, and very long steps are stopped by the faces and corners that they're aimed at ([tests/solidity.tests](tests/solidity.tests)). They stay inside rooms made of walls, circles and boxes of any size, whatever else is put against those sides, and nothing skims into a box that's a rounding higher than its neighbor ([tests/leaks.tests](tests/leaks.tests)). Near misses fly on ([tests/obstacles.tests](tests/obstacles.tests)). These tests share no geometry with the engine.
- **Seams.** Flush surfaces are smooth, and a row of tiles acts as one long box ([tests/seams.tests](tests/seams.tests)).
- **Births in a box.** A particle that's born in a box gets as far as it would with no box ([tests/insiders.tests](tests/insiders.tests)).
- **Corners.** A box of any thickness, on a wall, a slab or a seam, or meeting another box at a point, treats particles as two endless walls do. On a slope or a hill, it keeps them out and lets them go. Particles leave a room's corners, even if they're born right in one ([tests/corners.tests](tests/corners.tests)).
- **Rest.** Confetti comes to rest and stops spinning on floors, walls, slopes and hills, and in valleys, under gravity, wind or a swirl, at bounces of up to 0.9 and up to 960 steps a second ([tests/resting.tests](tests/resting.tests)).
- **Motion and drawing.** Forces and bounces match cases that were worked out by hand. Whole frames agree bit for bit with a plain version that moves one particle at a time and tries every obstacle, though it shares the engine's faces and plugs, its test for being inside a box, its air and its dynamics. Births, bursts and the limit agree with a model.
- **Animated emitters.** Each particle's place, aim and inherited velocity, and the first frame that shows it, agree with a model that shares no code with the engine. A rate's count agrees with exact fractions, over billions of frames. An edit after a key leaves every earlier frame as it was, bit for bit. The plain version has animated emitters too, but shares the engine's eases, its curves and its adding up of a rate.
- **Curved paths.** They go through their keys, have no jump in velocity and don't swing wide, on generated keys from one frame to hundreds of millions apart. The model and the edits above cover them too.
- **Settings.** Good ones are accepted, bad ones are refused by name, and extreme ones give finite numbers. An effect is refused if a model says that its counts could overflow.

Indexes and integer overflow are checked at run time where they aren't proved.

## Speed
Particles move in blocks of 64 SIMD lanes, and a large effect uses every core. bench/main.stet times the demo's effect with its counts multiplied:

    stet build bench/main.stet -o tmp/bench
    tmp/bench 50

These are rough times for a frame, on four server cores with AVX-512 and the default budget.

| Particles | Playing | Jumping or rewinding, once it has been played |
|-:|-:|-:|
| 2,000 | 0.02 ms | 0.04 ms |
| 100,000 | 0.4 ms | 0.8 ms |
| 1,000,000 | 4 ms | 12 to 20 ms |

A checkpoint takes 25 to 42 bytes for each lane, so only eight fit in the last row. A larger budget shortens its jumps.

bench/session.stet times an animator's session with a shot of 600 frames, twelve emitters and up to 250,000 particles. It jumps, asks for the bounds, plays, jumps 100 times and steps back 120 times. That takes about 1.7 s in all, and 315 MiB with the default budget.

bench/traced.stet plays a shot with a key on each of 10,000 frames, which takes about as long as with two keys, curved or not.

## Limits
### Settings
- A setting that's a float must be within a million of zero, since positions are 32-bit floats. The frame rate is at least 1, and a radius at least a millionth.
- Each emitter needs a name of its own, and keyframes must be in order. A rate can't be negative or go with a duration other than 0, and an inherit is from 0 to 1.
- An effect is refused if its births, with the skipped ones, could add up to more than an Int holds.
- The memory budget covers only checkpoints. The particle limit bounds the live particles and each frame.

### Births and motion
- **Priority keeps no room for a later birth.** It only decides among the births of one step, and no birth pushes out a living particle. The limit holds at every step, so births can be skipped at a peak between two frames.
- **On a path, a life of one step may never be seen,** since the particle isn't shown before the moment when it's due.
- **A curved path overshoots** a sharp turn or a pause, and can dip behind a floor even if no key does.
- **A bounce of 1 dies out.** Each bounce also loses a step's worth of gravity, so that things settle. With no friction or drag, a particle that's dropped from 100 above a floor lies still within 25 s. More steps make it last longer.
- **In wind, a bounce over 0.9 may never settle.**
- **Many steps make slow particles less accurate, far from the origin,** since each step's move is rounded. At 60 frames a second, a particle at x = 3,000 with a speed of 1.5 should go 15 in 10 s. It goes 14.9 with 2 steps to a frame, 18.75 with 64, and nowhere with 255.
- **A streak is straight,** even in a frame with a bounce, so it may cut across an obstacle's edge.

### Obstacles
- **A birth behind a floor or a wall is put on its surface** as soon as it heads deeper, even if that takes it into another obstacle or through one. A path goes through obstacles freely, so it can make such births.
- **A circle that only touches another obstacle doesn't seal the gap.** Particles have no width, so they drain through the point of contact. A slight overlap seals it, but that has to be more than rounding. Between a wall and a circle of radius 5,000, an overlap of 0.01 leaked and 0.03 didn't.
- **A box's outer corner may hold a particle** that lands within rounding of it while the wind presses it toward the box. It can stay there until the wind turns.
- **A box's corner on a very large circle may hold particles.** A circle that's several times larger than the box's distance from the origin rounds too coarsely for that corner to be both sealed and free, and staying sealed comes first.
- **A particle that's born inside another obstacle may slip into a box at its very corner.** That takes a birth in a circle, or in a box that's a hair away from that one, and happens within 1/16 of the corner.
- **A particle that passes very near a box's corner may hit it.** That's within 1/16, or within the rounding of an extremely long step.
- **A step of a few roundings may stop a sliding particle,** if a box that's no thicker than a seam lies across the higher surface.
- **On a circle with a radius of over 100,000, a particle at rest may still shift** by a rounding or two, which is over 0.05. It doesn't turn.

### What's slow
- **A shot that starts late scrubs slowly, whatever the budget.** There are at most 1,024 checkpoints, and empty frames use them up. With a million particles, jumps took up to 14 times as long in a shot that started on frame 900,000 as in one that started on frame 0.
- **A floor makes a large field of circles several times slower.** Particles that fell through 4,900 pegs took six or seven times as long with a floor below them.
- Up to 32 obstacles are found one by one. Beyond that, neighbors in the list are tested together, so list those that stand together next to each other.
- Each emitter and each burst takes a whole block of lanes, so one with only a few particles still costs about a microsecond a frame.
- A birth with a path, an aim and a rate takes about 30 ns longer. With a rate, a checkpoint also keeps 8 more bytes for each lane.

## Fine print on obstacles and rounding
Positions are 32-bit floats, so obstacles that are meant to touch often miss or overlap a little. The package gives each box an *allowance* for that. It's a hundred-thousandth of the distance from the origin to the box's top left corner or its bottom right one, whichever is further, and at most 1/16. The other two corners don't count. That makes it about 0.01 if the corner is 1,000 pixels away, and 0.1 mm if it's 10 meters away.

**Corners.** A box can stand exactly on a floor, a wall, a circle or another box, or meet one only at a point. It may also overlap or miss by about its allowance. Particles rest in such a corner, bounce out of it and leave it as if the two overlapped a little, and none gets through. Where the two meet at a point, particles stop about that far short of it. The [limits](#obstacles) list the exceptions.

**Seams.** Boxes whose tops are level make a row. A gap in a row is a *seam* if it's no wider than the largest allowance of any box in that row. Particles slide over a seam, and don't fall through it. Seams count on any side of a box, so a wall or a ceiling of tiles is smooth too, and a particle slides freely from any surface onto a box that's flush with it.

In a wider gap, each box still catches the particles that are within its own allowance of its edge, and the rest fall through. So a gap that's over twice the widest seam is always open. For example, a box from (-1000, 0) to (0, 1000) has an allowance of 0.01. If the next is from (0.013, 0) to (10, 10), the gap isn't a seam, and a particle that's dropped at x = 0.012 falls through.

**Settling in wind.** A bounce is one of a particle's *last small hops* if it takes less speed from the particle than gravity and the air press back into it in one step, give or take rounding. Such a hop would never die down, so it loses that step's push, and the particle settles. Any larger hop is left alone. A bounce over 0.9 counts as 0.9 in this rule, so above that a particle may hop on forever.

## If an approved shot has changed
A later version may change a shot only by mending a fault that the shot showed. Every such mend is recorded here, so add to this list when you make one. So far, a shot may have changed if it has:
- boxes that are flush, or a box that reaches over 6,250 from the origin;
- a particle that leaked at a joint between obstacles, or at great speed;
- a particle that got to a box's corner, where a circle or a sliver of a gap had opened its joint with another obstacle;
- a particle that one box pulled along its seam with another, from the corner between them;
- a particle that was born inside a box, and reached a side that's flush with a floor, a wall or another box;
- a particle that wind or a swirl pressed against an obstacle, in one of its last small hops;
- a particle that stopped at a seam between level boxes, or fell through one;
- a particle that rounding kept off a surface that it lay on, or kept hopping there, or that made a hop no higher than rounding. That takes a very large circle, a very light particle or very many steps;
- a particle that got into a corner where a box meets another obstacle, exactly or within rounding;
- a particle that got to a step of a few roundings at a box's corner, where it could slip in under the box's surface.
