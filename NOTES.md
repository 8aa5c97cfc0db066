# Notes

## Open questions
- Is a crowd that reaches around a corner "across a fence" from where it was drawn? It's taken not to be, if it doesn't fit in sight of that point, as in a short bent alley. Refusing such a plan is the other choice.

## Rules that must always hold
1. No animal or rider crosses a fence, even under orders, or in a light clip's glide.
2. Each gate's tally equals the forward crossings minus the backward ones.
3. Two riders are never after the same stray, by their labels or by where they ride, even when it's the last animal out, and as orders begin and end. A rider under orders is after no stray, wherever they ride.
4. The drive is declared finished only when every animal is in the pen.
5. No animal or rider appears or vanishes during a drive.
6. The clip shows what was simulated: every step, job and tally. A light clip may leave out the steps within a second.
7. It's the riders who move the herd. Animals walk away from one who comes inside the flight zone, unless they're cornered or bolting, and ignore one who stays outside it.
8. If a plan is accepted, there's a way from the herd through every gate, in order, into the pen.
9. A fence opens only where a gate was drawn.
10. Nobody waits while there's a bunch to drive, or a stray with no rider.
11. No animal or rider goes through a gap under 2 m, even under orders.
12. A rider under orders is never given a job.
13. Until the first order begins, everyone moves step for step as without orders.
14. Each side of a comparison is the drive that its own run would give.
15. `--light` never changes the drive. At each whole second, and at the end, a light clip shows what the full one shows.
16. A rider with a way to their work never stays caught on a fence.
17. What a gate's sign reads is its whole tally.
18. Nobody starts across a fence, or a gate in one, from where they were drawn.

## Other rules
- Tallies count cattle, and not riders. Gates are always open.
- Forward through a gate is from the side that's the shorter walk from the gate before it, or from the herd's start.
- The rules go by a body's center. One that's exactly on a gate's line hasn't passed, and one on the pen's edge is outside. In a large field, figures are drawn larger than life and may overlap a fence.
- A gate is along a fence only if some of it is level with that fence, so one beyond the fence's end isn't moved. Each post moves straight to the fence's line, and stops at the field's edge if that would take it outside.
- A plan is refused if a gate can't be reached in its turn without passing another, if any gate but the last leads into the pen, if anyone starts on a fence, within 45 cm of a closed gap or cut off from the herd, if the herd starts in the pen, or if the herd or the crew has no room on its own side of the gates. Cattle start 3 m apart and riders 4 m, counting any who are under orders from 0:00.
- A gap's width is the shortest distance across it, to the nearest centimeter. Cattle and riders treat one that's closed as a fence. The mouth of a dead end counts, but the tip of a sharp corner doesn't. A post of a gate in the open counts as a fence's end, for any fence that comes within 1 m of that gate.
- A gate has a way through it if some part of it isn't closed as a gap, and has 1 m clear of fences on both sides. The last gate also has to lead to some part of the pen that's 2 m wide. If a fence keeps the herd from a gate's middle, and the rest of the gateway leads nowhere, the refusal names that gate and not the next. The riders make for the nearest part of a gate that leads on to the pen.
- A gate's width is judged before its moved posts are rounded to centimeters, so a 2 m gate in a slanting fence is a way even if the clip has it a centimeter short.
- Lengths have two decimals at most, and go up to 1,000 km.
- The bunch is the largest group outside the pen that may be one. A stray is over 12 m from it, across a fence from it, or a gate behind it. One that's being fetched stays a stray, and is left to its rider, until it's within 7 m of the bunch. Cattle that are a gate ahead are left to wait.
- While any animal is in the pen, a group of three or fewer is never the bunch if it has a rider, or if all of it is over 12 m from the nearest part of the pen's gate. Only those outside the pen are counted. It's a stray until it's penned or joins a bunch, even if it parts at the gate or has no rider yet. If it meets the bunch's tail, and they're still three or fewer, they're all strays.
- The farthest stray gets the nearest free rider, and strays that stand together get one between them, even if they only met on the way. Up to half of the crew, rounded up, may be away from a bunch. With no bunch, every rider may fetch, the farthest stray is the farthest from the pen's gate, and strays that meet keep the nearer rider. A lone rider doesn't leave a bunch that's within 15 m of its gate.
- Of the riders with the bunch, one drives, the next two guard the flanks, and the rest drive too. Left and right are as seen from behind the bunch.
- A rider keeps a new job with the bunch for over three seconds, except to leave the bunch or to take over from a driver who leaves. That goes for one who has just come back too, so a flank may stand open for three seconds. The job of the first step isn't new.
- Jobs are chosen by the frame before, so a label or a ring changes a quarter of a second after its cause, and a clip's first frame has everyone driving who isn't under orders. An order's label and marks also come and go a quarter of a second after its times, except that one from 0:00 is in the first frame.
- Riders under orders don't count as crew in those rules. If an order leaves more than half of the rest, rounded up, away from a bunch, those whose strays are nearest to it come back.
- A rider under orders keeps their pace from the first stride to the last, and doesn't pause at a point on the way, so a sharp turn may fall half a stride short of it. Their way keeps 40 cm from a fence's end, and about a meter where it bends around one. The other riders keep their distance from them, as from each other.
- A rider whom fences have held within 2.5 m of one spot for two seconds rides to where their work then was, at a lope and giving way to nobody, unless they're given other work first.
- An order comes after the field's line, as anything with a point does. Its words begin at the first word that begins with a letter, of any alphabet, and are counted with one space between each two.
- A waiting rider makes for a nearby spot that's 5 m more than the flight zone from each stray's way to the pen, which may be a corner of the pen. If there's none, they take the best that they can find, and ride past a stray rather than stay in its way. They'd do either before they'd get behind a penned animal with the gate in their flight zone.
- Cattle graze, follow moving neighbors, and walk to the hay in the pen. They make for a gate that's near, and walk on from it, only within ten seconds of a rider moving them or their company. A rider across a fence alarms them less.
- Cattle take a way under 8 m wide that leads toward their next gate, such as an alley's mouth, as they do a gate, though nobody counts them there. A stray that has gone through one is taken on to its gate, and not back to the bunch.
- An animal's urges add up, so near the edge of a flight zone, its neighbors, a gate, a narrow way or the hay can outweigh a rider.
- Now and then an animal that's being pushed bolts to one side, once at most. One that's pinned in a corner dashes out past the riders.
- Each rider has a color of their own, which their flight zone, label, stray's ring and order's marks share. Past a dozen riders, some colors are hard to tell apart, and past 170 they may repeat.
- A sign stands beyond a post of its gate if there's room, and never over a gateway or the hay. It may be beside the map or below it, and the cards move down to make way. A name that's wider than the page, or a tally of over four characters, is shrunk to fit.
- Cattle, riders and labels pass behind a sign. A label would rather hide cattle or another label, and goes behind one only if it has no other place on the map near its rider.
- The clock shows whole seconds, rounded down, and stops at the last frame. In a comparison, the drive with orders is on the left.
- A clip rests on its last frame for four seconds, and then loops. A viewer that can't animate shows the first frame.
- In a light clip, a figure keeps a second's steps if a glide would touch a fence or a closed gap. So does an animal whose steps or glide would cross a gate, and a rider whose label would glide over a sign. Everyone keeps the steps after their drive's last whole second.
- A light clip's jobs, rings, orders, tallies, status and clock change when the full clip's do, even between whole seconds. Those times are rounded down to a millisecond of playing time.
