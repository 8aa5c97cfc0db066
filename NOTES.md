# Notes

## Open questions
- **How does she draw?** The spec doesn't say. Here she writes a short text plan, with points in meters.
- **Does the herd have to use every gate?** Here the riders take it through all of them, in the order of the plan. But only the pen decides whether the drive is finished, so if an animal slips around a gate and into the pen, that gate's tally ends short.
- **What if the riders can't pen the herd?** Here the drive stops at a time limit, and the clip is still written, marked as unfinished.

## Rules that must always hold
1. No animal or rider crosses a fence.
2. Each gate's tally equals the forward crossings minus the backward ones.
3. Two riders are never sent after the same stray.
4. The drive is declared finished only when every animal is in the pen.
5. No animal or rider appears or vanishes during a drive.
6. The clip shows what was simulated: every step, job and tally.
7. It's the riders who move the herd. Animals walk away from one who comes inside the flight zone, and ignore one who stays outside it.
