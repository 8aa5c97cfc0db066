# Reviews

## 2027-01-08, at 61f488a
There are five small bugs. Nothing that I tried crashed the program, or broke SPEC.md's rules about fences, counting or the finish.

### What I tried
- 6,200 generated plans, with slanted and tangled fences, moved gates, strays and orders, of which 3,460 were accepted. A checker of my own read their full and light SVGs. No step or glide touched a fence, each full clip's tallies matched its crossings, and each light clip had the full one's places at whole seconds and at the end. On the 2,491 tangled ones, nobody stepped through a gap under 2 m.
- About 5,000 more drives, for small pens, many strays, bent alleys and an order's pace.
- In Chromium, light and full comparisons at four speeds, in their first, second and tenth loops. They had the same words, and the same places to within a pixel. A light clip of 200 head played and looped smoothly. There was no other browser to try.
- Markup, control characters and other alphabets in names, CRLF, a fence, gate or plan given twice, a plan cut short, the options' extremes, 1,000 head and a 1,000 km field.
- `-o` onto the plan by its name, a link or standard input, a clip that can't be saved, and the program piped into itself.

### Bugs, worst first
In these plans, `;` stands for a new line. The options are the defaults unless they're given.

1. **A gate's sign on the map can be covered, so that it reads as the wrong tally, or has none.** SPEC.md asks for running tallies, and README.md for one at each gate. In both cases, the cards below the map are right.
   - Plan: `field 800 800; fence 720,715 740,715; fence 720,720 740,720; gate 720,715 720,720 Alley gate; pen 740,700 780,740; gate 740,715 740,720 Pen gate; herd 650,700; riders 620,700`. In the last frame, both signs should read 24. The Pen gate's sign covers half of the Alley gate's, which reads "2", and the names run together as "AllePen gate".
   - Plan: `field 400 20; fence 150,0 150,20; gate 150,6 150,14 Lane gate; pen 370,0 400,20; gate 370,6 370,14 Pen gate; herd 30,10; riders 5,10`. The Lane gate's tally should be by that gate. It's hidden for the whole clip, behind the Pen gate's card.

2. **More than half of the crew stay away from a bunch.**
   - Plan, with `--riders 4`: `field 160 100; pen 75,45 83,55; gate 75,46 75,54; herd 60,50; riders 45,50; stray 118,48; stray 24,73; stray 50,55; stray 4,58`.
   - While there's a bunch, at most two should be fetching. NOTES.md says "Up to half of the crew, rounded up, may be away from a bunch".
   - From 0:40 to 0:46, and in three other spells between 0:21 and 0:55, rider 1 is "driving" and all three others are "fetching stray". I saw this only with crowded pens.

3. **A long title in capitals runs into the clock.**
   - Plan: `title LESSON 4: HOW TO MOVE A WARY HERD THROUGH TWO GATES; field 100 50; fence 40,0 40,50; gate 40,21 40,29 Middle gate; pen 75,15 95,35; gate 75,21 75,29 Pen gate; herd 22,25; riders 4,25`.
   - Both should be readable, since orders are timed by the clock.
   - In Chromium, with Liberation Sans, the title's last letters are printed over the clock's minutes.

4. **A slow clip rests for too long.**
   - Run `plans/alley.txt --time-limit 0s --speed 0.1`, with or without `--light`. That clip is all rest.
   - It should last four seconds, as NOTES.md and TICKET.md say.
   - It lasts 5 s. So does one at `--speed 0.2`, and one at 0.13 lasts 5.769 s.

5. **A rider under orders can stop for a stride at a gate's post.**
   - In plans/blocked-gate.txt, replace the order with `order 1 0:00 end lope 30,4 71,7`.
   - Each stride should be about 125 cm. NOTES.md says that they keep their pace "from the first stride to the last".
   - The strides around 0:04 are 126, 5 and 125 cm. Of 500 such lopes through that gate, 4 had a stride of under half its length.

### Known gaps, for the owner to decide
- **A drive can finish with most of the herd never counted at a gate in the open.** README.md allows a tally to differ, but it can be far off, and the message doesn't say so. `plans/trial.txt --seed 25` ends with 36 at the second gate, for 24 head. One generated plan finished with 3 of 24. Should the message mention it?
- **The riders can be stuck for the whole 30 minutes on an accepted plan,** and the only advice is more riders or time. It happened on 5 of the 2,491 tangled plans. In this one, with `--riders 4 --herd 4`, a stray goes back and forth through the first gate over 50 times: `field 70 40; fence 22.1,0 22.9,40; gate 22,7.9 22,11.9; pen 52,10 67,30; gate 52,17 52,23; fence 48.6,16.4 53.8,24.4; fence 24,12.7 30,10.7 23.6,9.5; herd 12,4.8; riders 1.8,22.6; stray 62.2,18.1; stray 11.4,18.1; order 1 0:00 1:30 walk 2.5,10.6 67.3,37.9`.

Two other gaps that README.md names did no harm. All 100 drives down bent alleys of 2.03 to 4 m finished, and a fence of 400 points took 5 s.
