# Notes

## Open questions
- **May an important birth push out a particle that's already alive?** The spec only speaks of skipping births, so it may not: nothing vanishes in mid-air. Priority decides among the births of one step, and a low-priority emitter that filled the room earlier keeps it until its particles expire.
- **Two dimensions or three?** Two, with y pointing down, as on a screen.
- **What does "keyframed" cover?** Wind, swirls and drag. Emitters and obstacles stand still.
- **What does the memory budget cover?** The checkpoints. The live particles and the frames that the caller holds are bounded by the particle limit instead.

## Rules that must always hold
1. A frame looks exactly the same whether I play, jump or rewind to it, today or tomorrow, with any memory budget.
2. Adding an emitter never changes another's particles while there is room for both.
3. There are never more particles than my limit. Lower-priority births are skipped first, none is skipped while there's room, and every skipped birth is counted.
4. Checkpoints never take more memory than my budget.
5. Nothing is drawn outside the bounds that I'm given.
6. No particle passes through an obstacle, however fast it goes.
