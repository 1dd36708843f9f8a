# Reviews

## 2027-01-09, at 6f68e66
I called the package from a program that had added it as a user would. Settings that aren't given below are the defaults.

### Bugs
**1. A circle opens a hole where a box stands on a floor, and particles pass through the box.**
- Input: 120 frames, with a wind of (400, 0). One emitter, "a", has 1,000 particles at (640, 600), with a life of 10 s. The obstacles are `:floor(700.0)`, a post `:box(Point(800.0, 0.0), Point(802.0, 700.0))`, and `:circle(Point(800.0, 650.0), 50.0)`, which rests on the floor at the post's foot.
- Right answer: no particle gets past x = 800, by rule 6 of NOTES.md. This isn't the gap that README.md allows beside a circle that only touches, since the post and the floor are sealed by themselves. Without the circle, none gets past.
- What it did: on frame 119, 835 are inside the post or beyond it. 471 of those are right through, as far as x = 1,591. None gets past if the circle or the post's foot is one unit lower.
- A log with round ends does it too. Lay the box (800, 600) to (1000, 700) on that floor, with circles of radius 50 at (800, 650) and (1000, 650). Emit from (640, 690), with a direction of 90 and a spread of 0. Then 997 of the 1,000 end up in the box, as far as 4 past its side.
- Particles also got through the corners of 13 generated rooms made of four boxes, from 0.001 to 20 thick. Each had a circle that was centered on one side and just reached the next.

**2. Confetti that has come to rest on a large circle keeps spinning.**
- Input: 1,800 frames at 60 a second, with 8 steps to a frame. The ground is a hill, `:circle(Point(960.0, 5900.0), 5000.0)`. One emitter, "a", has 1,000 particles at (960, 890), with a width of 1,000, a speed of 0, a weight of 0.1 and a life of 40 s.
- Right answer: once they've settled, their angles don't change. `Look.spin` says that a particle "stops spinning while it's touching an obstacle", and on `:floor(900.0)` they all do.
- What it did: from frame 1,440 to frame 1,740 none moves at all, and all are within 0.001 of the surface. But 346 turn by more than 10 degrees, and by as much as 938.
- With the default frame rate and steps it takes a larger hill. With `:circle(Point(960.0, 20900.0), 20000.0)` and a weight of 0.02, 56 spin from frame 720 to frame 870.

### For the owner to decide
These look deliberate, but could hurt a user. All but the first are named in README.md or NOTES.md.
- **A shot that starts late scrubs slowly, and a larger budget doesn't help.** There are at most 1,024 checkpoints, and empty frames use them up. I took a shot of 600 frames and up to a million particles, asked for its bounds, and jumped 100 times. Starting at frame 0, the jumps took 12 s with the default budget and 3.4 s with 4 GiB. Starting at frame 900,000, which is timecode 10:00:00:00, they took 46 to 48 s with either, and only 30 MiB was in use.
- **Priority keeps no room for a later birth.** With a limit of 1,000, and 1,000 particles of priority 0 alive, all 500 births of a priority 9 emitter on frame 10 were skipped.
- **A curved path overshoots a pause.** With keys at y = 400, 690 and 690 on frames 0, 20 and 50, it goes down to y = 754. That's well behind a floor at 700.
- **A birth behind a floor jumps to the surface, even into a box.** One at (0, 800) was at (0, 700) a frame later, in the middle of a box.
- **Two circles that only touch hold nothing.** All 1,000 particles drained between two of radius 50. On large circles, the "slight overlap" that seals this has to be more than a rounding: 0.01 leaked between a wall and a radius of 5,000, and I saw no leak at 0.03 or more.
- **With a path, a life of one frame may never be seen.** At one step to a frame, only 60 of 600 such particles were ever shown, though none was skipped.

### Tried, with nothing else found
- Thousands of generated rooms and funnels, with bursts, wind, hairline boxes, over 32 obstacles and speeds of up to 100,000. Resting on floors, boxes and slopes, at up to 255 steps to a frame.
- 600 generated curved paths with uneven and repeated keys, for going through each key and for the 4/9 limit. 10,000 keys played about as fast as two.
- On as many effects with a path, an aim, a rate and bursts: jumps and rewinds with budgets from 0 up, an edit after a key, and an added emitter.
- 400 effects with extreme settings, which gave no panic and only finite positions. Up to 40,000 emitters, whose time grew about in proportion.

I didn't time old effects against earlier commits, or try JavaScript, Wasm or another processor.
