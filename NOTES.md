# Notes

## Rules that must always hold
1. No animal or rider crosses a fence or goes through a gap under 2 m, even under orders, or in a light clip's glide.
2. Each gate's tally equals the forward crossings minus the backward ones, and its sign reads that whole number.
3. Two riders are never after the same stray, by their labels or by where they ride, even when it's the last animal out, and as orders begin and end.
4. The drive is declared finished only when every animal is in the pen.
5. No animal or rider appears or vanishes during a drive.
6. A clip shows every step, job and tally of the drive, and `--light` and `--compare` never change a drive. A light clip may leave out the steps within a second, but at each whole second and at the end, it shows what the full one does.
7. It's the riders who move the herd. Animals walk away from one who comes inside the flight zone, unless they're cornered or bolting, and ignore one who stays outside it.
8. If a plan is accepted, there's a way from the herd through every gate, in order, into the pen.
9. A fence opens only where a gate was drawn.
10. Nobody starts across a fence, or a gate in one, from where they were drawn. A crowd that doesn't fit in sight of its point goes on around the corner, and one with no room on its own side of the gates is refused.
11. Nobody waits while there's a bunch to drive, or a stray with no rider.
12. A rider with a way to their work never stays caught on a fence.
13. A rider under orders has no job, and so is after no stray, wherever they ride. Orders change nobody's steps until the first one begins.

## Other rules

### The plan and the ground
- Lengths have two decimals at most, and go up to 1,000 km.
- An order's words begin at the first word that begins with a letter, of any alphabet, and are counted with one space between each two.
- A plan is refused if a gate can't be reached in its turn without passing another, if any gate but the last leads into the pen, if the herd starts in the pen, or if anyone starts cut off from the herd or under 45 cm from a fence, a gateway or a closed gap.
- Cattle start 3 m apart and riders 4 m, counting any who are under orders from 0:00.
- Gates are always open. Forward through one is from the side that's the shorter walk from the gate before it, or from the herd's start.
- The rules go by a body's center. One that's exactly on a gate's line hasn't passed, and one on the pen's edge is outside.
- A gate is along a fence only if some of it is level with that fence, so one beyond the fence's end isn't moved. Each post moves straight to the fence's line, and stops at the field's edge if that would take it outside. The gate's width is judged before its moved posts are rounded to centimeters, so a 2 m gate in a slanting fence is a way even if the clip has it a centimeter short.
- A gap's width is the shortest distance across it, to the nearest centimeter. Cattle and riders treat one that's closed as a fence. The mouth of a dead end counts, but the tip of a sharp corner doesn't. A post of a gate in the open counts as a fence's end, for any fence that comes within 1 m of that gate.
- A gate has a way through it if some part of it isn't closed as a gap, and has 1 m clear of fences on both sides. The last gate also has to lead to some part of the pen that's 2 m wide. If a fence keeps the herd from a gate's middle, and the rest of the gateway leads nowhere, the refusal names that gate and not the next. The riders make for the nearest part of a gate that leads on to the pen.

### The cattle
- Cattle graze, follow moving neighbors, and walk to the hay in the pen. A rider across a fence alarms them less.
- An opening is a gate, or a way under 8 m wide that leads toward their next gate, such as an alley's mouth. They make for one that's near, and walk on from it, only within ten seconds of a rider moving them or their company. They're counted only at gates.
- An animal's urges add up, so near the edge of a flight zone, its neighbors, an opening or the hay can outweigh a rider.
- Now and then an animal that's being pushed bolts to one side, once at most. One that's pinned in a corner dashes out past the riders.

### The bunch, the strays and the jobs
- The bunch is the largest group outside the pen that may be one. A stray is over 12 m from it, across a fence from it, or a gate behind it. One that's being fetched stays a stray, and is left to its rider, until it's within 7 m of the bunch. One that has gone through an opening is taken on to its gate, and not back to the bunch. Cattle that are a gate ahead are left to wait.
- While any animal is in the pen, a group of three or fewer is never the bunch if it has a rider, or if all of it is over 12 m from the nearest part of the pen's gate. Only those outside the pen are counted. It's a stray until it's penned or joins a bunch, even if it parts at the gate or has no rider yet. If it meets the bunch's tail, and they're still three or fewer, they're all strays.
- The farthest stray gets the nearest free rider, and strays that stand together get one between them, even if they only met on the way. With no bunch, every rider may fetch, the farthest stray is the farthest from the pen's gate, and strays that meet keep the nearer rider.
- Riders leave a bunch until half of the crew, rounded up, are away. A lone rider doesn't leave one whose center is within 15 m of its gate's middle. If an order leaves more than that half away, those whose strays are nearest to the bunch come back. Nobody is called back for a bunch that forms while they're fetching, so at a crowded pen, more than half can be away.
- Of the riders with the bunch, one drives, the next two guard the flanks, and the rest drive too. Left and right are as seen from behind the bunch.
- A rider keeps a new job with the bunch for over three seconds, except to leave the bunch or to take over from a driver who leaves. That goes for one who has just come back too, so a flank may stand open for three seconds. The job of the first step isn't new.

### Riding
- A rider under orders keeps their pace from the first stride to the last, though they can lose a stride at a post. They don't pause at a point on the way, so a sharp turn may fall half a stride short of it. They bend around a fence's end about a meter from it, and can pass about 30 cm from one. The other riders keep their distance from them, as from each other.
- A rider whom fences have held within 2.5 m of one spot for two seconds rides to where their work then was, at a lope and giving way to nobody, unless they're given other work first.
- A waiting rider makes for a nearby spot that's 5 m more than the flight zone from each stray's way to the pen, which may be a corner of the pen. If there's none, they take the best that they can find, and ride past a stray rather than stay in its way. They'd do either before they'd get behind a penned animal with the gate in their flight zone.

### The clip
- Jobs are chosen by the frame before, so a label or a ring changes a quarter of a second after its cause, and a clip's first frame has everyone driving who isn't under orders. An order's label and marks also come and go a quarter of a second after its times, except that one from 0:00 is in the first frame.
- Each rider has a color of their own, which their flight zone, label, stray's ring and order's marks share. Past a dozen riders, some colors are hard to tell apart, and past 170 they may repeat.
- In a large field, figures are drawn larger than life and may overlap a fence.
- A sign stands beyond a post of its gate if there's room, and never over a gateway or the hay. It may be beside the map or below it, and the cards move down to make way. A name that's wider than the page, or a tally of over four characters, is shrunk to fit.
- Cattle and riders pass behind a sign. A label would rather hide cattle or another label, and goes behind a sign only if it has no other place on the map near its rider.
- The clock shows whole seconds, rounded down, and stops at the last frame.
- A clip rests on its last frame for four seconds, rounded up to a whole number of frames, and then loops. At very low speeds that's well over four: five seconds at `--speed 0.1`. A viewer that can't animate shows the first frame.
- A light clip keeps every step after a drive's last whole second. Its jobs, rings, orders, tallies, status and clock change when the full clip's do, even between whole seconds. Those times are rounded down to a millisecond of playing time.
