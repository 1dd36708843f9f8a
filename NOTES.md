# Notes

## Rules that must always hold
1. A frame looks exactly the same whether I play, jump or rewind to it, today or tomorrow, with any memory budget.
2. A mend may change only shots in which a rule was broken, and README.md must say which, under "If an approved shot has changed".
3. Adding an emitter never changes another's particles while there is room for both.
4. There are never more particles than my limit. Lower-priority births are skipped first, none is skipped while there's room, and every skipped birth is counted.
5. Checkpoints never take more memory than my budget.
6. Nothing is drawn outside the bounds that I'm given.
7. Editing a path, aim or rate after one of its keys never changes a frame before that key, bit for bit, even if the path is curved. So a curve never looks ahead to a later key.
8. A curved path goes through every key, with no corner between two curved stretches.
9. No particle that's born in the open passes through an obstacle, however fast it goes, and whatever other obstacles touch it.
10. A particle that gravity or steady air holds against an obstacle, with enough friction, comes to rest, and one at rest doesn't turn, whatever it lies on. For air, that's at any bounce up to 0.9.
11. No corner holds a particle that gravity, the air or a bounce would carry out of it. Where a box meets another obstacle, a particle rests, slides, bounces and leaves as if the two overlapped a little. There are two exceptions:
    - A box's outer corner may hold a particle that lands within rounding of it.
    - Where a box's corner is on a very large circle, staying sealed comes before letting go, so that corner may hold particles.

## Other rules that a user would notice
SPEC.md and README.md give the rest.
- A skipped birth isn't made up later, and doesn't change the ones after it.
- Equal priorities go by the emitters' names, and then parents before their pieces. The order of the list doesn't matter. A layer lists its generations highest priority first, so a burst's priority also decides what's drawn on top.
- Changing the frame rate or the steps per frame changes the paths.
- With no path, a particle first shows on the frame of its birth if it's due in that frame's first step, and otherwise on the next. With a path, one that isn't shown yet is in no bounds or fingerprint.
- Once a particle is born, its emitter has no hold on it, and its pieces take nothing from the path or the aim.
- An aim is added to the emitter's direction, by as many turns as its keys say, and doesn't turn its rectangle.
- A path's velocity on a key is that of the stretch which starts there. It's zero before the first key, from the last on, and through a hold. With no path, an inherit does nothing.
- With a rate, particle n is due when the total goes above n, until the count runs out. Born plus skipped is within one of the exact number, however long the shot.
- `curved` bends nothing but the path. Keys along a line at an even pace give that line and pace.
- Whether a particle will burst is settled at its birth. Any contact with an obstacle counts as landing, and pieces don't inherit its velocity.
- A particle that's born inside a box can leave whatever the box stands on or touches. Other boxes still keep it out, but may stop it up to 3/16 of a unit early.
- One that's born right on the joint of two boxes is in the one that gravity presses on the other, or else in the upper or left one. One that's born within rounding of the point where two obstacles meet is moved just clear of it, on its own side. From the very point, it goes to the upper side.
- Where a step from rest goes no further than a few roundings, a hop no higher than rounding is left out, even if it would have died down. That takes a very large circle, a very light particle or very many steps.
