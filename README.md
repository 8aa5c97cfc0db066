# Herding through the gates

This command makes clips for teaching how a rider's position moves cattle. You draw fences, gates and a pen in a short text file. It simulates riders taking a wary herd through the gates, and writes an animated SVG that plays in a web browser. You can also give riders orders, to show the wrong way beside the right.

## Your first clip
Run these two commands in the project's folder. The first builds the program, and the second makes a clip from one of the sample plans in plans/.

    stet build
    tmp/main plans/three-gates.txt -o tmp/drive.svg

The program answers `herding: drive finished: 24 of 24 in the pen`. Open tmp/drive.svg in a web browser to watch the drive.

Each rider has a label with their job, which is driving, guarding a flank, fetching a stray or waiting. The dashed circle around a rider is the flight zone, and cattle inside it walk away. A stray that's being fetched has a ring of its rider's color. Each gate has a sign with its name and a running tally of the cattle that have gone through, and a clock shows the drive's time.

## Drawing a plan
A plan is a text file. A point is `X,Y` in meters from the field's top left corner, as the rulers in a clip show. Save this one as tmp/plan.txt.

    # The title and the strays are optional. The field comes before what's in it.
    title One gate, and then the pen
    field 100 50

    # A fence runs through two or more points.
    fence 40,0 40,35 48,50

    # The pen is a rectangle, given by two opposite corners.
    pen 75,15 95,35

    # A gate has two posts, at least 2 m apart, and may have a name.
    gate 40,21 40,29 Middle gate
    gate 75,21 75,29 Pen gate

    # Where everyone starts.
    herd 22,25
    stray 30,45
    riders 4,25

Then make a clip of it, here with 12 animals and two riders.

    tmp/main tmp/plan.txt --herd 12 --riders 2 -o tmp/mine.svg

The field and the pen are fenced for you. List the gates in the order that the herd takes them, ending with the one into the pen. To check a drawing without a drive, add `--time-limit 0s`.

## Options
| Option | Default | What it sets |
|-|-|-|
| `--herd N` | 24 | How many animals there are, counting the plan's strays |
| `--flight-zone METERS` | 10 | How close a rider can come before animals walk away |
| `--riders N` | 3 | How many riders there are |
| `--seed N` | 1 | Another seed gives another drive, and the same seed the same one |
| `--speed N` | 5 | How many times faster than life the clip plays, from 0.1 to 100 |
| `--time-limit TIME` | 30m | How long the riders keep trying |
| `--compare` | | Shows the drive with the plan's orders beside the one without |
| `--light` | | Writes a smaller clip of the same drive, for mailing |
| `-o FILE` | | Where to save the clip. Otherwise it's printed |

The command exits with 0 if the herd was penned, 1 if time ran out (the clip is still written, and says so), 2 for a mistake in the plan or the options, and 3 if the clip couldn't be written. A large herd with a small flight zone needs more riders.

## Giving orders
The riders do the right thing unless you order them not to. This plan, plans/blocked-gate.txt, teaches one mistake.

    # Rider 2 goes to count the cattle through, and stands in the very gate that they have to take.
    title Don't stand in the gate
    field 100 50

    fence 40,0 40,50
    gate 40,21 40,29 Middle gate

    pen 75,15 95,35
    gate 75,21 75,29 Pen gate

    herd 22,25
    riders 4,25

    order 2 0:00 0:40 walk 40,25 blocking the gate

This command shows the drive with its orders on the left, and the drive without them on the right.

    tmp/main plans/blocked-gate.txt --compare -o tmp/lesson.svg

The herd on the left balks at rider 2 and spreads along the fence, and isn't penned until 1:11. The one on the right is in by 0:30.

A plan may have any number of orders, in any sequence, after its field:

    order RIDER FROM UNTIL PACE X,Y ... [WORDS]

| Part | What it is |
|-|-|
| RIDER | The number on the rider's label, from 1 |
| FROM, UNTIL | Times on the clip's clock, like `0:05` or `12:30`. UNTIL may be `end` |
| PACE | `walk` (1.5 m/s), `trot` (3.5) or `lope` (5) |
| X,Y ... | The points to ride to, in turn. One may be in a gateway or in the pen |
| WORDS | The rider's label, in place of "under orders". They begin with a letter, and have 24 characters at most |

At FROM, the rider sets off by the shortest way that the fences allow, gives way to nobody, and stands still at the last point. If FROM is 0:00, they start at the first. Their label is white, and diamonds of their color mark the points. At UNTIL, arrived or not, they go back to work, or on to their next order. Meanwhile they have no job, and the others work as if they were the whole crew. The drive ends as usual, even with orders left.

An order is refused by its line if it's malformed, doesn't end after it begins, is for a rider beyond `--riders`, or overlaps another for the same rider. So is one with a point that's under 45 cm from a fence or a closed gap, or cut off from the herd.

The two drives of `--compare` share the clock, and the one that ends first holds its last frame. The exit code is that of the drive with orders, and the message gives both outcomes. A plan with no orders can't be compared.

## Finer points
**Gates.** A gate that's drawn along a fence or a side of the pen, with both posts at most 1 m from its line, is moved onto it and opens it. If several fences qualify, it takes the nearest, going by the farther post. On a tie it takes the pen's, or else the first listed. A fence more than 25 cm from the moved gate stays whole, and the field's own fence never opens. Any other gate stands in the open, where you drew it.

**Gaps.** A way needs 2 m, as a gate does, and cattle go down a straight alley of that width whether or not it has a gate. A narrower gap between fences is closed to cattle and riders, though the clip draws no fence across it. So is the open part of a partly blocked gate, if it's under 2 m.

**Refusals.** A plan is refused if moving a gate leaves it under 2 m wide, or if fences leave no way to a gate and through it in its turn. The refusal gives the gate's line and name. If it's for having no way, or for someone being cut off, it also says that a gap under 2 m counts as closed. No clip is written, even with `--time-limit 0s`.

**The last strays.** Once the bunch is in the pen, each stray that's left has one rider and a ring, and so does a group of up to three. The other riders are labeled like "2 waiting". They get out of the stray's way, and keep it outside their flight zones wherever the fences leave room. They don't push penned cattle out. They go back to work when there's a bunch, or a stray with no rider.

**Tallies and signs.** A tally counts the cattle's crossings, and only the pen decides when the drive is finished. Nothing covers a gate's sign, however many gates there are. A sign that had to stand back, or is near another gate, has a pointer to its own.

**Light clips.** A clip of 24 head takes about 400 KB, and one of 1,000 head about 30 MB. With `--light`, the clip of plans/alley.txt takes 138 KB in place of 350 KB, and one of 60 head in an 800 m field takes 1.6 MB in place of 5.6 MB. A long drive, which is two minutes with 24 head or ten with any herd, takes under half the bytes. A short one, or a few minutes with a few head, may save less.

At each whole second and at the end, a light clip shows what the full one does, and it plays for as long. In between, figures glide in a straight line. They keep their quarter-second steps where a glide would touch a fence or a closed gap, where an animal's steps or its glide would pass a gate, or where a rider's label would slide behind a sign.

## Known limits
- When time runs out, the message suggests more riders or more time. Neither will help a pen that's too small, an order that blocks a gate until `end`, or a huge flight zone. Tangled fences, or a 2 m alley with a bend, can also use up the time.
- The tally of a gate in the open can be far off the herd's size, since an animal can slip around the gate, or circle it and go through again. plans/trial.txt with `--seed 25` counts 36 for 24 head.
- A label can hide a rider in a narrow lane, or go behind a sign in a crowded corner. A long title in capitals runs into the clock.
- With more than four gates close together on the page, or names of over 12 characters, a sign's pointer may pass behind another sign, and you'll have to go by the names.
- A traced fence of hundreds of points is slow to set up, where twice the points can take eight times as long, and it can slow the drive too. Draw a curve with a few straight pieces. A hundred cross fences are also slow to set up.
- Light clips have been played only in Chromium. Two that are pasted into one web page share a timer, so give each its own `<img>`.

## What's proved
A rule that's proved holds for every plan and every option, and `stet prove` checks it. The proofs start after the plan is read, and stop before the SVG is written. They don't promise that a usable plan is accepted, or that a run never crashes.

**The ground.** A rail is a straight piece of fence that stands once the gates are cut.
- A fence opens only where you drew a gate. Every spot along a fence or a side of the pen has a rail within 2 cm of it, or a gate within 25 cm. The field's own fence is whole.
- A gate stays where you drew it, unless you drew it within 1 m of a fence's line. Then it may move sideways onto that line, but never past the ends that you drew. This rule and the one above allow 1 cm for rounding.
- Before gates are cut in them, the four sides of the pen or of the field leave no way in or out.

**The drive,** with or without orders. It has a frame every quarter of a second, and everyone takes one straight step between frames.
- No animal or rider steps across a rail, or onto one. Nor do they step through any gap under 2 m that the program found. Finding those gaps is only tested.
- In every frame, each gate's tally equals the cattle's forward crossings so far minus their backward ones. A crossing is a step from one side of the gate to the other, between its posts. Stepping through a gate and straight back leaves the tally as it was.
- The drive counts as finished when every animal is in the pen, and only then. It stops at the first such frame. Otherwise it goes on to the last frame within its time limit. That it stops there is only tested.
- Every frame has as many animals and riders as you asked for, and the strays start where you drew them.
- Each step is recorded as the animal or rider chose it, unless a rail or a closed gap is in its way. Each job is recorded as it was given, and no frame is changed afterward.

**The jobs.** These rules are about which job or order a rider has. Where they then ride is only tested.
- From an order's FROM to its UNTIL, its rider has that order and no job. At any other time, a rider has exactly one job.
- A rider who's fetching is after an animal of the herd, and no two are after the same one at once.
- Each time that jobs are chosen:
  - Only strays are fetched, and strays that stand together have at most one rider between them.
  - Nobody waits if there's a bunch, or a stray or group of strays with no rider.
  - With no bunch, each rider is fetching, waiting or under orders.

It's only tested that jobs are chosen again for every step, and that the program rightly judges which animals are strays, stand together or make up the bunch.

**A light clip.** One check decides whether a figure may glide through a second. That the SVG follows it is only tested.
- It allows no glide that touches a rail, or goes through a closed gap.
- It doesn't let an animal glide if the glide, or any step that it replaces, crosses a gate.

## What's only tested
These rules are tried on examples and on generated plans by `stet test --scripts`, so a plan that nobody has tried could break one.

**The plan and the ground.**
- A plan, its orders and the options are read as described above, and a usable plan is accepted.
- A gate moves to the right fence, keeps its width, does open that fence, and faces forward.
- Every gap under 2 m is found, and any other counts as a way.
- No fence is added, apart from a short rail from an opened fence to a post that's beside it.
- An accepted plan has a way from the herd through every gate, in order, into the pen.
- The herd and the riders start on the side of the fences and their gates where you drew them. They go around a corner only if there's no room in sight of that point.

**The drive.**
- The riders get the herd in. They do on the sample plans with seeds 1 to 30, on generated ones with a bent fence, moved gates and a gate in the open, and down straight alleys of 2 m or more.
- Cattle walk away from a rider inside the flight zone and ignore one outside it, and a herd with no riders only grazes.
- A step keeps 25 cm from a fence's end, and so stays on its own side of the line that you drew.
- The right animals count as strays or as the bunch, the last ones out stay strays, and riders choose their jobs as NOTES.md says.
- While the same riders are with the bunch, none of them changes job twice within three seconds.
- The driver and the flank riders leave a stray to the rider who's fetching it.
- A rider with a way to their work rides it, whatever their job. One who's caught beside a fence's end gets free within a few seconds.
- Waiting riders get out of a stray's way, and don't push penned cattle out. Where the fences leave no room, they may have to ride past it.
- A rider under orders starts in the right place, rides at the order's pace and gets to its points. The rest of the crew work as if they were all of it, and nothing changes before the first order begins.

**The clip.** These tests play it with a small player of their own, and not in a browser.
- The SVG has the recorded steps, jobs, orders, tallies, status and clock, each at its own time, and the exit code agrees.
- Each ring is on the stray that its rider is fetching, and each flight zone is around its rider at its true size. Each label is within 72 pixels of its rider, and on a roomy map it keeps clear of the gates' signs.
- Each sign is whole, on the page, clear of the other signs and the cards, and by its gate or pointing to it.
- Each side of a comparison is the drive of its own run.
- A light clip glides only where its check allows, shows what the full one does at each whole second and at the end, plays for as long, and is as small as is said above.

## The code
The modules are in src/, and the longer proofs in src/proofs/.

- **The ground.** `plan` reads a drawing, and `ranch` builds on it. `fencing` fits the gates to the fences, `gaps` closes what's under 2 m, `ground` says where anyone can stand, `course` walks the gates in order, and `mouths` finds the ways under 8 m that have no gate. Gates and mouths are both `openings`. The fences and the closed gaps together are barriers, and `routes` finds the way around them.
- **The drive.** For each frame of `drive`, `foreman` gives out the `orders` and has `jobs` assign the other riders, by a `survey` of the bunch and the strays. Then `herd` and `riding` propose steps, and `recording` decides on them with the exact `geometry`. `pushes` says which way to move cattle, `work` and `waiting` say where a job puts a rider, and `rides` has the trails for one who's under orders, or whom `headway` finds caught on a fence.
- **The clip.** `clip` lays out the `scenery`, `figures`, `labels`, `signs` and `scoreboard`. `view` converts to pixels, `lettering` measures text, `timeline` animates, and `glides` says which steps a light clip may leave out.
- **The tests.** Each subject's tests are beside its module, and those of light clips are in src/light.tests. They share `fixtures`, the random plans of `sketches`, their `own_geometry`, and `screening`, which plays a clip by `player`. The scripts in test/ run the built program.
