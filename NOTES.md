# Notes

## Rules that must always hold
1. A frame looks exactly the same whether I play, jump or rewind to it, today or tomorrow, with any memory budget.
2. A mend may change only shots in which a rule was broken, and README.md must say which, under "If an approved shot has changed".
3. Adding an emitter never changes another's particles while there is room for both.
4. There are never more particles than my limit. Lower-priority births are skipped first, none is skipped while there's room, and every skipped birth is counted.
5. Checkpoints never take more memory than my budget.
6. Nothing is drawn outside the bounds that I'm given.
7. Editing a path, aim or rate after one of its keys never changes a frame before that key, bit for bit, even if the path is curved. So a curve never looks ahead to a later key.
8. A curved path goes through every key, with no corner between two curved stretches.
9. No particle that's born in the open passes through an obstacle, however fast it goes, and whatever other obstacles touch it.
10. A particle that gravity or steady air holds against an obstacle, with enough friction, comes to rest, and one at rest doesn't turn, whatever it lies on. For air, that's at any bounce up to 0.9.
11. No corner holds a particle that gravity, the air or a bounce would carry out of it. Where a box meets another obstacle, a particle rests, slides, bounces and leaves as if the two overlapped a little. There are two exceptions:
    - A box's outer corner may hold a particle that lands within rounding of it.
    - Where a box's corner is on a very large circle, staying sealed comes before letting go, so that corner may hold particles.

## Other rules that a user would notice
- The particle limit holds at every step, so births can be skipped at a peak between two frames. A skipped birth isn't made up later, and doesn't change the ones after it.
- No birth pushes out a living particle, so priority only decides among the births of one step.
- Equal priorities go by the emitters' names, and then parents before their pieces. The order of the list doesn't matter.
- In a layer, generations are listed highest priority first, so a burst's priority also decides what's drawn on top.
- An effect is refused if its births, with the skipped ones, could add up to more than an Int holds.
- An emitter's name must be unique, and keyframes must be in order.
- A setting that's a float must be within a million of zero, since positions are 32-bit floats.
- The frame rate is at least 1, and a radius at least a millionth. Changing the frame rate or the steps per frame changes the paths.
- A particle first shows on the frame of its birth if it's due in that frame's first step, and otherwise on the next. With a path, it's not shown before its due moment, and until then is in no bounds or fingerprint. It still takes its room, and counts as born, from the step that it's due in.
- A particle takes its place, aim and inherited velocity from its own due moment, even inside a step. After that its emitter has no hold on it, and its pieces take nothing from the path or the aim.
- An aim is added to the emitter's direction, by as many turns as its keys say, and doesn't turn its rectangle.
- A path's velocity on a key is that of the stretch which starts there. It's zero before the first key, from the last on, and through a hold.
- A rate is added up from the emitter's start frame, and particle n is due when the total goes above n, until the count runs out. Born plus skipped is within one of the exact number, however long the shot, and a rate of 0 releases nothing.
- A rate can't be negative or go with a duration other than 0, and an inherit is from 0 to 1. With no path, an inherit does nothing.
- `curved` bends a path's linear stretches, and nothing else. The velocity doesn't jump within a run of them, but may where the run starts or ends. A run's first stretch is straight, and so a lone one is.
- A curve is never further from the straight path, at the same moment, than half the longer of its stretch and the one before, apart from rounding to 32 bits. Keys along a line at an even pace give that line and pace.
- A linear stretch between two equal keys is curved too, so the path overshoots and comes back. A hold stops it dead.
- A path with a key on each of 10,000 frames plays about as fast as one with two, curved or not.
- Whether a particle will burst is settled at its birth. Any contact with an obstacle counts as landing, and pieces don't inherit its velocity.
- Obstacles stand still, and a path goes through them freely.
- A particle that's born inside a box or a circle is free to leave, whatever the box stands on or touches. Other boxes still keep it out, but may stop it up to 3/16 of a unit early. One that's born right on the joint of two boxes is in the one that gravity presses on the other, or else in the upper or left one.
- One that's born in a circle, or in a box that's a hair away from another box, may slip into that other box at its very corner. That's within a sixteenth of a unit.
- One that's born within rounding of the point where two obstacles meet is moved just clear of it, on its own side. From the very point, it goes to the upper side.
- A particle that's born behind a floor or a wall is put on its surface as soon as it heads deeper, even if that takes it into another obstacle or through one.
- A circle that only touches another obstacle doesn't seal the gap.
- A particle that passes very near a box's corner may hit it. That's within a sixteenth of a unit, or within the rounding of an extremely long step.
- A particle slides freely from one surface onto a box that's flush with it, or over a seam. Seams count on any side of a box, so a wall or a ceiling of tiles is smooth too. But a step of a few roundings may stop it, if a box that's no thicker than a seam lies across the higher surface.
- Where a step from rest goes no further than a few roundings, a hop no higher than rounding is left out, even if it would have died down. That takes a very large circle, a very light particle or very many steps.
- On a circle with a radius of over 100,000, a particle at rest may still shift by a rounding or two, which is over 0.05. It doesn't turn.
- A streak is straight, even in a frame with a bounce, so it may cut across an obstacle's edge.
- The memory budget covers only checkpoints. The particle limit bounds the live particles and each frame.
