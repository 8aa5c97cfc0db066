# Herding through the gates

Makes clips that show how a rider's position moves cattle. You draw fences, gates and a pen. The command simulates riders taking a wary herd through the gates, and writes an animated SVG that plays in a web browser. It shows each rider's job (driving, guarding a flank, fetching a stray or waiting), the flight zone around them, a running tally at each gate and a clock of drive time. You can also give riders orders, to show the wrong way beside the right.

    stet build
    tmp/main plans/three-gates.txt -o tmp/drive.svg
    tmp/main plans/alley.txt --herd 40 --flight-zone 15 --riders 2 -o tmp/alley.svg
    tmp/main plans/trial.txt --riders 1 --herd 8 --speed 3 > tmp/trial.svg
    tmp/main plans/blocked-gate.txt --compare -o tmp/lesson.svg
    tmp/main plans/alley.txt --light -o tmp/to-mail.svg

| Option | Default | What it sets |
|-|-|-|
| `--herd N` | 24 | How many animals there are, counting the plan's strays |
| `--flight-zone METERS` | 10 | How close a rider can come before animals walk away |
| `--riders N` | 3 | How many riders there are |
| `--seed N` | 1 | Another seed gives another drive, and the same seed the same one |
| `--speed N` | 5 | How many times faster than life the clip plays, from 0.1 to 100 |
| `--time-limit TIME` | 30m | How long the riders keep trying |
| `--compare` | | Shows the drive with the plan's orders beside the one without |
| `--light` | | Writes a smaller clip of the same drive, for mailing |
| `-o FILE` | | Where to save the clip. Otherwise it's printed |

It exits with 0 if the herd was penned, 1 if time ran out (the clip is still written, and says so), 2 for a mistake in the plan or the options, and 3 if the clip couldn't be written. A large herd with a small flight zone needs more riders. A clip of 24 head takes about 400 KB, and one of 1,000 head about 30 MB.

With `--light`, the clip of plans/alley.txt takes 138 KB in place of 350 KB, and one of 60 head in an 800 m field takes 1.6 MB in place of 5.6 MB. A long drive, which is two minutes with 24 head or ten with any herd, takes under half the bytes. A short one, or a few minutes with a few head, may save less. At each whole second and at the end, it shows what the full clip does, and it plays for as long. In between, figures glide in a straight line. They keep their quarter-second steps where a glide would cut through a fence, where an animal passes a gate, or where a label would slide over a sign.

Light clips have been played only in Chromium. Two that are pasted into one web page share a timer, so give each its own `<img>`.

Once the bunch is in the pen, each stray that's left has one rider and a ring, and so does a group of up to three. The other riders are labeled like "2 waiting". They get out of the stray's way, and keep it outside their flight zones wherever the fences leave room. They don't push penned cattle out. They go back to work when there's a bunch, or a stray with no rider.

Only the pen decides when the drive is finished. A tally counts crossings, so at a gate in the open it may differ from the herd's size: an animal can slip around the gate, or circle it and go through again.

Each gate has a sign with its name and tally, which nothing covers, however many gates there are. A sign that had to stand back, or is near another gate, has a pointer to its own. With more than four gates close together on the page, or names of over 12 characters, a pointer may pass behind another sign, and you'll have to go by the names.

## Drawing a plan
A plan is a text file. A point is `X,Y` in meters from the field's top left corner, as the rulers in a clip show.

    # The title and the strays are optional. The field comes before what's in it.
    title One gate, and then the pen
    field 100 50

    # A fence runs through two or more points.
    fence 40,0 40,35 48,50

    # The pen is a rectangle, given by two opposite corners.
    pen 75,15 95,35

    # A gate has two posts, at least 2 m apart, and may have a name.
    gate 40,21 40,29 Middle gate
    gate 75,21 75,29 Pen gate

    # Where everyone starts.
    herd 22,25
    stray 30,45
    riders 4,25

The field and the pen are fenced for you. List the gates in the order that the herd takes them, ending with the one into the pen. To check a drawing without a drive, add `--time-limit 0s`.

A gate that's drawn along a fence or a side of the pen, with both posts at most 1 m from its line, is moved onto it and opens it. If several fences qualify, it takes the nearest, going by the farther post. On a tie it takes the pen's, or else the first listed. A fence more than 25 cm from the moved gate stays whole, and the field's own fence never opens. Any other gate stands in the open, where you drew it.

A way needs 2 m, as a gate does, and cattle go down a straight alley of that width whether or not it has a gate. A narrower gap between fences is closed to cattle and riders, though the clip draws no fence across it. So is the open part of a partly blocked gate, if it's under 2 m.

A plan is refused if moving a gate leaves it under 2 m wide, or if fences leave no way to a gate and through it in its turn. The refusal gives the gate's line and name. If it's for having no way, or for someone being cut off, it also says that a gap under 2 m counts as closed. No clip is written, even with `--time-limit 0s`.

A fence of hundreds of points, such as a traced curve, is slow to set up: twice the points can take eight times as long. Draw a curve with a few straight pieces.

## Giving orders
The riders do the right thing unless you order them not to. This plan, plans/blocked-gate.txt, teaches one mistake.

    # Rider 2 goes to count the cattle through, and stands in the very gate that they have to take.
    title Don't stand in the gate
    field 100 50

    fence 40,0 40,50
    gate 40,21 40,29 Middle gate

    pen 75,15 95,35
    gate 75,21 75,29 Pen gate

    herd 22,25
    riders 4,25

    order 2 0:00 0:40 walk 40,25 blocking the gate

With `--compare`, the herd on the left balks at rider 2 and spreads along the fence, and isn't penned until 1:11. The one on the right is in by 0:30.

A plan may have any number of orders, in any sequence, after its field:

    order RIDER FROM UNTIL PACE X,Y ... [WORDS]

| Part | What it is |
|-|-|
| RIDER | The number on the rider's label, from 1 |
| FROM, UNTIL | Times on the clip's clock, like `0:05` or `12:30`. UNTIL may be `end` |
| PACE | `walk` (1.5 m/s), `trot` (3.5) or `lope` (5) |
| X,Y ... | The points to ride to, in turn. One may be in a gateway or in the pen |
| WORDS | The rider's label, in place of "under orders". They begin with a letter, and have 24 characters at most |

At FROM, the rider sets off by the shortest way that the fences allow, gives way to nobody, and stands still at the last point. If FROM is 0:00, they start at the first. Their label is white, and diamonds of their color mark the points. At UNTIL, arrived or not, they go back to work, or on to their next order. Meanwhile they have no job, and the others work as if they were the whole crew. The drive ends as usual, even with orders left.

An order is refused by its line if it's malformed, doesn't end after it begins, is for a rider beyond `--riders`, or overlaps another for the same rider. So is one with a point that's under 45 cm from a fence or a closed gap, or cut off from the herd.

The two drives of `--compare` share the clock, and the one that ends first holds its last frame. The exit code is that of the drive with orders, and the message gives both outcomes. A plan with no orders can't be compared.

## What's proved
The proofs start after the plan is read, and stop before the SVG is written. They don't promise that a usable plan is accepted, or that a run never crashes.

**The ground.** A rail is a straight piece of fence that stands once the gates are cut.
- A fence opens only where you drew a gate. Every spot along a fence or a side of the pen has a rail within 2 cm of it, or a gate within 25 cm. The field's own fence is whole.
- A gate stays where you drew it, unless you drew it within 1 m of a fence's line. Then it may move sideways onto that line, but never past the ends that you drew. This rule and the one above allow 1 cm for rounding.
- Before gates are cut in them, the four sides of the pen or of the field leave no way in or out.

**The drive,** with or without orders. It has a frame every quarter of a second, and everyone takes one straight step between frames.
- No animal or rider steps across a rail, or onto one. Nor do they step through any gap under 2 m that the program found. Finding those gaps is only tested.
- In every frame, each gate's tally equals the cattle's forward crossings so far minus their backward ones. A crossing is a step from one side of the gate to the other, between its posts. Stepping through a gate and straight back leaves the tally as it was.
- The drive counts as finished when every animal is in the pen, and only then. It stops at the first such frame. Otherwise it goes on to the last frame within its time limit. That it stops there is only tested.
- Every frame has as many animals and riders as you asked for, and the strays start where you drew them.
- Each step is recorded as the animal or rider chose it, unless a rail or a closed gap is in its way. Each job is recorded as it was given, and no frame is changed afterward.

**The jobs.** These rules are about which job or order a rider has. Where they then ride is only tested.
- From an order's FROM to its UNTIL, its rider has that order and no job. At any other time, a rider has exactly one job.
- A rider who's fetching is after an animal of the herd, and no two are after the same one at once.
- Each time that jobs are chosen:
  - Only strays are fetched, and strays that stand together have at most one rider between them.
  - Nobody waits if there's a bunch, or a stray or group of strays with no rider.
  - With no bunch, each rider is fetching, waiting or under orders.

It's only tested that jobs are chosen again for every step, and that the program rightly judges which animals are strays, stand together or make up the bunch.

**A light clip.** One check decides whether a figure may glide through a second. That the SVG follows it is only tested.
- It allows no glide that touches a rail, or goes through a closed gap.
- It doesn't let an animal glide if the glide, or any step that it replaces, crosses a gate.

## What's only tested
- Reading the plan, its orders and the options, and that a usable plan is accepted.
- Which fence a gate moves to, that it keeps its width and does open that fence, and which way is forward.
- That every gap under 2 m is found, and that any other counts as a way.
- That a step keeps 25 cm from a fence's end, and so stays on its own side of the line that you drew.
- That no fence is added, apart from a short rail from an opened fence to a post that's beside it.
- That an accepted plan has a way from the herd through every gate, in order, into the pen.
- That the herd and the riders start on the side of the fences and their gates where you drew them. They go around a corner only if there's no room in sight of that point.
- Where a rider under orders starts and rides, at what pace, and that they get there.
- That the rest of the crew work as if they were all of it, and that nothing changes before the first order begins.
- That the SVG has the recorded steps, jobs, orders, tallies, status and clock, each at its own time, and that the exit code agrees.
- That a light clip glides only where its check allows, shows what the full one does at each whole second and at the end, plays for as long, and is as small as is said above.
- That each side of a comparison is the drive of its own run.
- That each ring is on the stray that its rider is fetching, each flight zone is around its rider at its true size, and each label is within 72 pixels of its rider and off the gates' signs. That each sign is whole, on the page, clear of the other signs and the cards, and by its gate or pointing to it. These tests play the clip with a small player of their own, and not in a browser.
- That cattle walk away from a rider inside the flight zone and ignore one outside it, that a herd with no riders only grazes, which animals count as strays or as the bunch, that the last ones out stay strays, and how riders choose their jobs.
- That while the same riders are with the bunch, none of them changes job twice within three seconds.
- That the driver and the flank riders leave a stray to the rider who's fetching it.
- That a rider with a way to their work rides it, whatever their job. One who's caught beside a fence's end gets free within a few seconds.
- That waiting riders get out of a stray's way, and don't push penned cattle out. Where the fences leave no room, they may have to ride past it.
- That the riders get the herd in. They do on the sample plans with seeds 1 to 30, on generated ones with a bent fence, moved gates and a gate in the open, and down straight alleys of 2 m or more. On a hard one, such as a 2 m alley with a bend, they may run out of time.

## The code
`plan` reads a drawing and `ranch` builds the ground from it, with `fencing` to fit the gates to the fences, `gaps` to close what's under 2 m, and `mouths` to find the narrow ways. In each frame of `drive`, `survey` finds the bunch and the strays, `jobs` assigns the riders, and `herd` and `riding` propose steps, with `waiting` to place a rider who has nothing to do, `headway` to free one who's caught on a fence, and `rides` to move one who's under `orders`. `recording` decides on them with the exact `geometry`. `clip` draws the result, `signs` finds room for the tallies, and `glides` says which steps a light one may leave out. The longer proofs are in src/proofs/.
