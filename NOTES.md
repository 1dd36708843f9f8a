# Notes

## Open questions
- **May mending a collision change an approved shot?** For now it may, so rule 6 wins over rule 1, and a mend changes only what was wrong. A shot that was approved with an earlier version can differ if it has flush boxes, a box that reaches over 6,250 from the origin, or a particle that leaked at a joint or at great speed. The alternative is a version number in each effect, with the old faults kept.
- **What should happen to a particle that's born behind a floor or a wall?** It may fly out, and is put on the surface as soon as it heads deeper, even if that takes it into another obstacle or through one. So rule 6 only covers particles that are born in the open. Leaving it free, as in a box, would change every shot that has such a birth.
- **Should a circle that only touches another obstacle seal the gap?** It doesn't. Particles have no width, so they drain through the point of contact, and an overlap stops them. Sealing it would change every shot that has such a pocket.
- **May an important birth push out a particle that's already alive?** The spec only speaks of skipping births, so it may not: nothing vanishes in mid-air. Priority decides among the births of one step, and a low-priority emitter that filled the room earlier keeps it until its particles expire.
- **Two dimensions or three?** Two, with y pointing down, as on a screen.
- **What does "keyframed" cover?** Wind, swirls and drag. Emitters and obstacles stand still.
- **What does the memory budget cover?** The checkpoints. The live particles and the frames that the caller holds are bounded by the particle limit instead.

## Rules that must always hold
1. A frame looks exactly the same whether I play, jump or rewind to it, today or tomorrow, with any memory budget.
2. Adding an emitter never changes another's particles while there is room for both.
3. There are never more particles than my limit. Lower-priority births are skipped first, none is skipped while there's room, and every skipped birth is counted.
4. Checkpoints never take more memory than my budget.
5. Nothing is drawn outside the bounds that I'm given.
6. No particle passes through an obstacle, however fast it goes.

## Other rules that a user would notice
- The particle limit holds at every step, so births can be skipped at a peak between two frames. A skipped birth isn't made up later, and doesn't change the ones after it.
- Equal priorities go by the emitters' names, and then parents before their pieces. The order of the list doesn't matter.
- In a layer, generations are listed highest priority first, so a burst's priority also decides what's drawn on top.
- An effect is refused if its births, with the skipped ones, could add up to more than an Int holds.
- An emitter's name must be unique, and keyframes must be in order.
- A setting that's a float must be within a million of zero, since positions are 32-bit floats.
- The frame rate is at least 1, and a radius at least a millionth. Changing the frame rate or the steps per frame changes the paths.
- A particle first shows on the frame of its birth if it's due in that frame's first step, and otherwise on the next.
- Whether a particle will burst is settled at its birth. Any contact with an obstacle counts as landing, and pieces don't inherit its velocity.
- A particle that's born inside a box or a circle is free to leave.
- A particle that passes very near a box's corner may hit it. That's within a sixteenth of a unit, or within the rounding of an extremely long step.
- A particle slides freely from one surface onto a box that's flush with it.
- A streak is straight, even in a frame with a bounce, so it may cut across an obstacle's edge.
