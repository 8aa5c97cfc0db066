# Reviews

## 2027-01-08, at 61f488a
There are five small bugs. Nothing that I tried crashed the program, or broke SPEC.md's rules about fences, counting or the finish.

### What I tried
- 6,200 generated plans, with slanted and tangled fences, moved gates, strays and orders, of which 3,460 were accepted. A checker of my own read their full and light SVGs. No step or glide touched a fence, each full clip's tallies matched its crossings, and each light clip had the full one's places at whole seconds and at the end. On the 2,491 tangled ones, nobody stepped through a gap under 2 m.
- About 5,000 more drives, for small pens, many strays, bent alleys and an order's pace.
- In Chromium, light and full comparisons at four speeds, in their first, second and tenth loops. They had the same words, and the same places to within a pixel. A light clip of 200 head played and looped smoothly. There was no other browser to try.
- Markup, control characters and other alphabets in names, CRLF, a fence, gate or plan given twice, a plan cut short, the options' extremes, 1,000 head and a 1,000 km field.
- `-o` onto the plan by its name, a link or standard input, a clip that can't be saved, and the program piped into itself.

### Bugs, worst first
In these plans, `;` stands for a new line. The options are the defaults unless they're given.

1. **A gate's sign on the map can be covered, so that it reads as the wrong tally, or has none.** SPEC.md asks for running tallies, and README.md for one at each gate. In both cases, the cards below the map are right.
   - Plan: `field 800 800; fence 720,715 740,715; fence 720,720 740,720; gate 720,715 720,720 Alley gate; pen 740,700 780,740; gate 740,715 740,720 Pen gate; herd 650,700; riders 620,700`. In the last frame, both signs should read 24. The Pen gate's sign covers half of the Alley gate's, which reads "2", and the names run together as "AllePen gate".
   - Plan: `field 400 20; fence 150,0 150,20; gate 150,6 150,14 Lane gate; pen 370,0 400,20; gate 370,6 370,14 Pen gate; herd 30,10; riders 5,10`. The Lane gate's tally should be by that gate. It's hidden for the whole clip, behind the Pen gate's card.

2. **More than half of the crew stay away from a bunch.**
   - Plan, with `--riders 4`: `field 160 100; pen 75,45 83,55; gate 75,46 75,54; herd 60,50; riders 45,50; stray 118,48; stray 24,73; stray 50,55; stray 4,58`.
   - While there's a bunch, at most two should be fetching. NOTES.md says "Up to half of the crew, rounded up, may be away from a bunch".
   - From 0:40 to 0:46, and in three other spells between 0:21 and 0:55, rider 1 is "driving" and all three others are "fetching stray". I saw this only with crowded pens.

3. **A long title in capitals runs into the clock.**
   - Plan: `title LESSON 4: HOW TO MOVE A WARY HERD THROUGH TWO GATES; field 100 50; fence 40,0 40,50; gate 40,21 40,29 Middle gate; pen 75,15 95,35; gate 75,21 75,29 Pen gate; herd 22,25; riders 4,25`.
   - Both should be readable, since orders are timed by the clock.
   - In Chromium, with Liberation Sans, the title's last letters are printed over the clock's minutes.

4. **A slow clip rests for too long.**
   - Run `plans/alley.txt --time-limit 0s --speed 0.1`, with or without `--light`. That clip is all rest.
   - It should last four seconds, as NOTES.md and TICKET.md say.
   - It lasts 5 s. So does one at `--speed 0.2`, and one at 0.13 lasts 5.769 s.

5. **A rider under orders can stop for a stride at a gate's post.**
   - In plans/blocked-gate.txt, replace the order with `order 1 0:00 end lope 30,4 71,7`.
   - Each stride should be about 125 cm. NOTES.md says that they keep their pace "from the first stride to the last".
   - The strides around 0:04 are 126, 5 and 125 cm. Of 500 such lopes through that gate, 4 had a stride of under half its length.

### Known gaps, for the owner to decide
- **A drive can finish with most of the herd never counted at a gate in the open.** README.md allows a tally to differ, but it can be far off, and the message doesn't say so. `plans/trial.txt --seed 25` ends with 36 at the second gate, for 24 head. One generated plan finished with 3 of 24. Should the message mention it?
- **The riders can be stuck for the whole 30 minutes on an accepted plan,** and the only advice is more riders or time. It happened on 5 of the 2,491 tangled plans. In this one, with `--riders 4 --herd 4`, a stray goes back and forth through the first gate over 50 times: `field 70 40; fence 22.1,0 22.9,40; gate 22,7.9 22,11.9; pen 52,10 67,30; gate 52,17 52,23; fence 48.6,16.4 53.8,24.4; fence 24,12.7 30,10.7 23.6,9.5; herd 12,4.8; riders 1.8,22.6; stray 62.2,18.1; stray 11.4,18.1; order 1 0:00 1:30 walk 2.5,10.6 67.3,37.9`.

Two other gaps that README.md names did no harm. All 100 drives down bent alleys of 2.03 to 4 m finished, and a fence of 400 points took 5 s.

## 2027-01-09, at 0ba7ce5
This review looked where the last one didn't: at how the riders work on plain plans, at refusals, and at other flight zones and crews. There are seven new bugs, and the first two can keep a drive from finishing. Nothing crashed. The code hasn't changed, so the five above still stand.

### What I tried
- 2,500 generated ranches of square paddocks, with gates in corners and on every side of the pen, 1 to 6 riders and flight zones of 10 to 30 m. All of them finished. I read their clips for labels that flicker, riders who stall, and penned cattle that are pushed out.
- 16,000 mazes, tangles and bent or curved alleys, against a flood fill of my own. None with a way of 2.04 m was refused, and none was accepted without one of 1.86 m.
- About 7,500 orders through those plans, and 46,000 more plans in which a lone rider has to get around fences to reach the herd.
- About 80 plans by hand, with dead ends, narrow alleys, divided pens, and courses that loop or go out and back. The samples with flight zones of 1 to 100 m.
- 500 riders, 200 strays, 500 orders, 28 gates and a drive of 24 hours. None took over 15 s.
- In Chromium, tall narrow fields, long names at the map's edge, and an order in Hebrew. There were no fonts to try Chinese or Hindi.
- Comments at the end of a line, UTF-16, a plan from a pipe, `-o` through links, a write that fails partway, and four runs saving to one file. A failed save left the old clip whole.

### Bugs, worst first
As above, `;` stands for a new line, and the options are the defaults unless they're given.

1. **The last animal won't enter a straight alley of 2 to 2.2 m, unless its mouth has a gate.**
   - Plan: `field 100 50; fence 40,0 40,24 60,24; fence 40,50 40,26 60,26; pen 75,15 95,35; gate 75,21 75,29 Pen gate; herd 22,25; riders 4,25`.
   - It should walk away from its rider, down the alley. README.md says that 2 m is a way, and NOTES.md's rule 7 excuses only an animal that's cornered or bolting. README.md does let a hard plan run out of time, but this alley has no bend, and the other 23 went down it.
   - From 13:00 on, the last one walks to the mouth and dashes back toward its rider, about 50 times. Time runs out with 23 of 24 in the pen. Of seeds 1 to 20, 19 run out of time. The message's advice doesn't help: 3, 6 and 12 riders all fail with `--time-limit 3h`.
   - With `gate 40,24 40,26` before the pen's gate, all 20 seeds finish by 2:04. They also finish if the alley is 2.4 m wide.

2. **A rider can get caught beside a fence's end, and shake there for the rest of the drive.**
   - Plan, with `--riders 1`: `field 60 24; fence 12,0 12,10.69 12.86,10.69 17.25,6.12 20.18,11.62; fence 12,24 12,13.31 13.97,13.31 16.63,10.55 17.86,12.85; pen 46,6 58,18; gate 46,9 46,15; herd 6,12; riders 30,14`.
   - They should ride up the alley, which is 2.6 m wide, to the herd. They're labeled "driving", and NOTES.md's rule 10 says that nobody waits while there's a bunch.
   - From 0:02 to 30:00, they stay within a meter of 21.4,12, in the open. It happened from 58 of 529 starting points. With three riders and `riders 26,15`, the one who's fetching is caught there from 19:45 on.
   - One fence is enough, though that's rare. With `--riders 1 --herd 4`, this holds the rider at 53.6,20.9 from 0:04 to 1:27: `field 100 40; fence 30,22 33,30 53,21; pen 75,10 95,30; gate 75,16 75,24; herd 12,20; riders 69,14`.

3. **Two riders can trade jobs over and over, too fast for their labels to be read.**
   - Plan: `field 160 120; fence 40,0 40,120; gate 40,88 40,96; pen 130,84 160,104; gate 130,90 130,98; herd 34,8; riders 27,109`.
   - SPEC.md asks for each rider's job to be labeled, so a student should be able to tell who's driving.
   - From 0:02 to 0:25, riders 2 and 3 swap "driving" and "left flank" 47 times. That's ten times a second as the clip plays. On 71 of the 2,500 ranches, some label changed six times or more in five seconds of the drive.

4. **In a narrow lane that runs down the page, a label hides its own rider.**
   - Plan: `field 20 400; pen 0,370 20,400; gate 6,370 14,370; herd 10,30; riders 10,5`.
   - The clip is there to show where the riders are, and the page is empty on both sides of the lane.
   - From 2:17 to 2:43, and from 2:48 to 3:19, "3 driving" sits on rider 3. At 3:03 it hides rider 1 too.

5. **A rider can start on the far side of a gate, or in the pen.**
   - In plans/blocked-gate.txt, remove the order, and change the riders' line to `riders 38,25` or to `riders 72,25`.
   - README.md says that the riders start "on the side of the fences where you drew them".
   - With the first, rider 2 starts at 42,25, beyond the middle gate. With the second, they start at 76,25, in the pen.

6. **A lone rider leaves a bunch that's at a wide gate.**
   - Plan, with `--riders 1`: `field 120 100; fence 60,0 60,100; gate 60,10 60,90; pen 95,40 115,60; gate 95,46 95,54; herd 54,20; riders 40,20; stray 5,90`.
   - All of the bunch is within 13 m of the gate, and NOTES.md says "A lone rider doesn't leave a bunch that's within 15 m of its gate".
   - They're "fetching stray" from the first step until 1:17. With `herd 54,50`, which is no nearer to the gate, they start by driving.

7. **A rider under orders can pass under 40 cm from a fence's end.**
   - Plan, with `--riders 1 --herd 1 --flight-zone 5`: `field 60 24; fence 12,0 12,10.48 13.51,10.48 13.65,9.72 17.75,5.67; fence 12,24 12,13.52 16.02,13.52 16.46,11.21 19.88,7.83; pen 46,6 58,18; gate 46,9 46,15; herd 6,12; riders 2,12; order 1 0:01 0:08 lope 21.2,18.68`.
   - NOTES.md says "Their way keeps 40 cm from a fence's end".
   - At 0:03, they pass 34 cm from 13.51,10.48. Of the 7,500 orders, 45 came under 39 cm, and the nearest was 31 cm.

### Known gaps, for the owner to decide
- **A traced fence can slow the drive itself, and not only the setting up that README.md warns of.** Add a round fence of 200 points, with a radius of 10 m about 80,60, to plans/alley.txt. With `--flight-zone 30 --riders 8`, the run takes 46 s in place of 0.3 s, though it's set up in 0.3 s. With 100 points and `--flight-zone 100 --riders 8`, it takes nearly five minutes in place of 26 s.
- **With a very large flight zone, "Try more --riders" is the wrong advice.** `plans/alley.txt --flight-zone 100` finishes in under four minutes with one rider or three, and runs out of time with eight, on seeds 1 to 3. Should the message say so?
