# Notes

## Open questions
- **May mending a leak change an approved shot?** Rules 1 and 6 clashed once, and rule 6 won. Particles leaked where a hairline box, thinner than about a 50,000th of its distance from the origin, met another box. Only an effect with such a joint can look different now.
- **May an important birth push out a particle that's already alive?** The spec only speaks of skipping births, so it may not: nothing vanishes in mid-air. Priority decides among the births of one step, and a low-priority emitter that filled the room earlier keeps it until its particles expire.
- **Two dimensions or three?** Two, with y pointing down, as on a screen.
- **What does "keyframed" cover?** Wind, swirls and drag. Emitters and obstacles stand still.
- **What does the memory budget cover?** The checkpoints. The live particles and the frames that the caller holds are bounded by the particle limit instead.

## Rules that must always hold
1. A frame looks exactly the same whether I play, jump or rewind to it, today or tomorrow, with any memory budget.
2. Adding an emitter never changes another's particles while there is room for both.
3. There are never more particles than my limit. Lower-priority births are skipped first, none is skipped while there's room, and every skipped birth is counted.
4. Checkpoints never take more memory than my budget.
5. Nothing is drawn outside the bounds that I'm given.
6. No particle passes through an obstacle, however fast it goes.

## Other rules that a user would notice
- The particle limit holds at every step, so births can be skipped at a peak between two frames. A skipped birth isn't made up later, and doesn't change the ones after it.
- Equal priorities go by the emitters' names, and then parents before their pieces. The order of the list doesn't matter.
- An emitter's name must be unique, and keyframes must be in order.
- A setting that's a float must be within a million of zero, since positions are 32-bit floats.
- The frame rate is at least 1, and a radius at least a millionth. Changing the frame rate or the steps per frame changes the paths.
- A particle first shows on the frame of its birth if it's due in that frame's first step, and otherwise on the next.
- Whether a particle will burst is settled at its birth. Any contact with an obstacle counts as landing, and pieces don't inherit its velocity.
- A particle that's born inside a box or a circle is free to leave. One that's born behind a floor or a wall may fly out, and is put on the surface as soon as it heads deeper.
- A streak is straight, even in a frame with a bounce.
