# Reviews
Bugs 1 to 5 have been mended, and their inputs are in tests/joints.tests and tests/resting.tests. The owner has left the other points as they are.

## 2027-01-09, at 6f68e66
I called the package from a program that had added it as a user would. Settings that aren't given below are the defaults.

### Bugs
**1. A circle opens a hole where a box stands on a floor, and particles pass through the box.**
- Input: 120 frames, with a wind of (400, 0). One emitter, "a", has 1,000 particles at (640, 600), with a life of 10 s. The obstacles are `:floor(700.0)`, a post `:box(Point(800.0, 0.0), Point(802.0, 700.0))`, and `:circle(Point(800.0, 650.0), 50.0)`, which rests on the floor at the post's foot.
- Right answer: no particle gets past x = 800, by rule 6 of NOTES.md. This isn't the gap that README.md allows beside a circle that only touches, since the post and the floor are sealed by themselves. Without the circle, none gets past.
- What it did: on frame 119, 835 are inside the post or beyond it. 471 of those are right through, as far as x = 1,591. None gets past if the circle or the post's foot is one unit lower.
- A log with round ends does it too. Lay the box (800, 600) to (1000, 700) on that floor, with circles of radius 50 at (800, 650) and (1000, 650). Emit from (640, 690), with a direction of 90 and a spread of 0. Then 997 of the 1,000 end up in the box, as far as 4 past its side.
- Particles also got through the corners of 13 generated rooms made of four boxes, from 0.001 to 20 thick. Each had a circle that was centered on one side and just reached the next.

**2. Confetti that has come to rest on a large circle keeps spinning.**
- Input: 1,800 frames at 60 a second, with 8 steps to a frame. The ground is a hill, `:circle(Point(960.0, 5900.0), 5000.0)`. One emitter, "a", has 1,000 particles at (960, 890), with a width of 1,000, a speed of 0, a weight of 0.1 and a life of 40 s.
- Right answer: once they've settled, their angles don't change. `Look.spin` says that a particle "stops spinning while it's touching an obstacle", and on `:floor(900.0)` they all do.
- What it did: from frame 1,440 to frame 1,740 none moves at all, and all are within 0.001 of the surface. But 346 turn by more than 10 degrees, and by as much as 938.
- With the default frame rate and steps it takes a larger hill. With `:circle(Point(960.0, 20900.0), 20000.0)` and a weight of 0.02, 56 spin from frame 720 to frame 870.

### For the owner to decide
These look deliberate, but could hurt a user. All but the first are named in README.md or NOTES.md.
- **A shot that starts late scrubs slowly, and a larger budget doesn't help.** There are at most 1,024 checkpoints, and empty frames use them up. I took a shot of 600 frames and up to a million particles, asked for its bounds, and jumped 100 times. Starting at frame 0, the jumps took 12 s with the default budget and 3.4 s with 4 GiB. Starting at frame 900,000, which is timecode 10:00:00:00, they took 46 to 48 s with either, and only 30 MiB was in use.
- **Priority keeps no room for a later birth.** With a limit of 1,000, and 1,000 particles of priority 0 alive, all 500 births of a priority 9 emitter on frame 10 were skipped.
- **A curved path overshoots a pause.** With keys at y = 400, 690 and 690 on frames 0, 20 and 50, it goes down to y = 754. That's well behind a floor at 700.
- **A birth behind a floor jumps to the surface, even into a box.** One at (0, 800) was at (0, 700) a frame later, in the middle of a box.
- **Two circles that only touch hold nothing.** All 1,000 particles drained between two of radius 50. On large circles, the "slight overlap" that seals this has to be more than a rounding: 0.01 leaked between a wall and a radius of 5,000, and I saw no leak at 0.03 or more.
- **With a path, a life of one frame may never be seen.** At one step to a frame, only 60 of 600 such particles were ever shown, though none was skipped.

### Tried, with nothing else found
- Thousands of generated rooms and funnels, with bursts, wind, hairline boxes, over 32 obstacles and speeds of up to 100,000. Resting on floors, boxes and slopes, at up to 255 steps to a frame.
- 600 generated curved paths with uneven and repeated keys, for going through each key and for the 4/9 limit. 10,000 keys played about as fast as two.
- On as many effects with a path, an aim, a rate and bursts: jumps and rewinds with budgets from 0 up, an edit after a key, and an added emitter.
- 400 effects with extreme settings, which gave no panic and only finite positions. Up to 40,000 emitters, whose time grew about in proportion.

I didn't time old effects against earlier commits, or try JavaScript, Wasm or another processor.

## 2027-01-09, at 84f360d
A second look at the same code, where the review above didn't look. I called the package in the same way, and settings that aren't given are the defaults. Bugs 1 and 2 are still open, so these are numbered on from them.

### Bugs
**3. Particles that are born inside a box which stands on a floor are stuck there for life.**
- Input: 300 frames, with a wind of (400, 0). The obstacles are `:floor(700.0)` and `:box(Point(500.0, 600.0), Point(780.0, 700.0))`. One emitter, "a", has 1,000 particles at (640, 650), with a life of 20 s.
- Right answer: all of them blow out of the box, since NOTES.md says that a particle that's born inside one "is free to leave". With the box's foot at 699 or 701, all have left by frame 150.
- What it did: 818 are still between the box's sides on frame 299, and none of those has moved since frame 60. With no friction on either obstacle, it's 961. A wind of (5000, -5000) doesn't free them.
- The same happens if the box stands on another box, and to what a path drops as it goes through the box.

**4. A particle that the wind presses against an obstacle never comes to rest.**
- Input: 1,800 frames, with a wind of (600, 0). The obstacle is `:wall(Point(800.0, 0.0), 270.0)`, with a friction of 1,000. One emitter, "a", has 1,000 particles at (640, 300), with a life of 60 s.
- Right answer: they stick to the wall and stop spinning, as `Obstacle.friction` and `Look.spin` say. They do when a gravity of (900, 600) presses them about as hard, in place of the wind. They do in the wind too, with a bounce of 0.
- What it did: from frame 1,200 to frame 1,500, all 1,000 creep 22 down the wall. With a bounce of 0.6 they creep 36 to 109, and 295 turn by more than 10 degrees, and by as much as 2,299.
- On a floor it shows as spinning on the spot. Emit from (640, 600) with a weight of 0.1, in a wind of (0, 200), over `:floor(700.0)` with a bounce of 0.6. Over the same frames none travels, but 128 spin. Without the wind, none does.

**5. Near the origin, sliding particles stop dead at the seam between two tiles.**
- Input: 211 frames. There are 300 boxes with no friction. Box i is from (x, 0) to (x + 6.4, 6.4), where x is `-960.0 + F32(i) * 6.4` in F32s. One emitter, "a", has 1,000 particles at (-480, 0), with a direction of 90, a spread of 0, a speed of 100 to 200, a drag of 0 and a life of 20 s.
- Right answer: on frame 210 they're between x = 220 and 920, since NOTES.md says that a particle "slides freely from one surface onto a box that's flush with it". That's where they are if the tiles and the emitter are moved down to y = 700.
- What it did: all 1,000 are at x = -12.8. The tiles' tops are exactly level, and rounding has left a gap of 0.000025 there.
- Tiles of 0.1 from -10 to 10, as in a scene in meters, stop them all at x = -0.2.

### For the owner to decide
Neither README.md nor NOTES.md names these.
- **A bounce of 1 dies out.** `Obstacle.bounce` is the share of its speed that a particle rebounds with, but each bounce also loses a step's worth of gravity, so that things settle. With a bounce of 1 and no friction or drag, a particle that's dropped from 100 above a floor lies still after 20 s. With 8 steps to a frame, it's down to about half its height after 40 s.
- **Many steps make slow particles less accurate.** At 60 frames a second, a particle at x = 3,000 with a speed of 1.5 and no forces should go 15 in 10 s. It goes 14.9 with 2 steps to a frame, 18.75 with 64, and nowhere with 255.
- **A floor makes a field of circles five or six times slower.** 300 frames of 50,000 particles falling through 4,900 pegs, listed row by row, took 0.9 s, and 5.8 s with a floor below them. With 900 pegs it was 0.1 s and 0.6 s.

### Tried, with nothing else found
- JavaScript and Wasm, through `stet test`: all 500 approved shots match their fingerprints in both.
- Rules 8, 9 and 11: 2,100 generated effects with no animated emitter gave the same fingerprints at six commits, from 640042e on. Five kinds of load took about as long now as before animation and before curves.
- Several hundred thousand generated scenes whose boxes, circles and walls line up on a grid, with wind and bursts. Particles got into an obstacle in three. Those look like bug 1, since each had a circle that's centered in line with a box's side and just reaches its corner.
- 4,000 tiled floors, compared with a plain one. Only three differed, all as in bug 5. Resting on slopes and in V shapes, at bounces of up to 0.9.
- Copies of a timeline on several cores at once, 1,000 generations of bursts, 500 swirls, velocities that decay to nothing, and the demo's first, last and bad frame numbers.

I didn't try another processor.
