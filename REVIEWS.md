# Reviews

Each review describes the commit that it names. Bugs 1 to 4 have since been fixed, as has README.md's advice on heaps. NOTES.md has the owner's answers to the other questions.

## 2027-01-08, at e56c3a7

Two bugs, both in the forces, which aren't proved. Neither loses wood or panics.

Each input uses the typical rig, 400 rings of green ash, a breaking thickness of 10 mm and the cord at ring 0. Rings count from 0.

### 1. On the return, the bevel drags at the radius of a cut that isn't being made, so a stall is missed

**Input.** Every radius is 25 mm. Turn a cove with tool 0: 20 mm wide, 10 mm of sweep, 200 mm along, at distance 15 mm, 15° and 40 N. That takes 15 strokes, each 500 steps at 400 N and then 1,000 at 0 N with the chisel clear. Tread for 500 more steps with it clear. Then take 5,000 steps at 0 N, with the same blade in the cove as tool 1, at distance 0, 15° and 200 N.

**Right answer.** The return stalls with the pedal about 0.17 down. Nothing is cut on a return, and NOTES.md says that with no cut the drag acts "at the highest wood that the blade touches". That's 60 N at 24.025 mm, or 57.7 N on the cord, and the pole's pull fades to 50 N.

**What it did.** All 5,000 steps report `rubbing`. The pedal comes right up, the wood turns back 1,031°, and the tool is worn for all of that. At 1° it does the same. At 0°, with the same 60 N of resistance on the same wood, it stalls after 855°, at 0.171.

A flat blade shows it too, though less. Make sector 40 of rings 195 to 204 a knot of 26 mm, in place of the cove, and press with 170 N. The return stalls at 0.069 at 0°, and at 0.023 at 15°.

### 2. Cutting under the cord gives the lathe energy from nowhere

**Input.** Rings 0 to 5 are a tenon of radius 7 mm, and the rest are 30 mm. Tread with 400 N for 250 steps, with the chisel clear. Then put 0 N on the pedal, and cut under the cord until the wood stops turning forward: tool 0, flat, 3 mm wide, 1.5 mm along, at distance 5 mm, 15° and 15 N. NOTES.md allows that cut.

**Right answer.** With the foot off, the lathe can only spend the energy that it has. That's 37.6 J, in the spinning wood, the moving mass and the bent pole.

**What it did.** It spent 44.3 J: 32.6 left in the pole, 8.2 on damping and 3.4 against the reported resistance. So the cut drives the pedal to the ground, which the freely spinning wood doesn't do. The joules are worked out from the reports, `pose()` and `shape()`.

| The chisel | The wood runs on | The pedal reaches | Energy spent |
|-|-|-|-|
| Clear | 1,053° | 0.94 | 37.6 J |
| Beside the cord, 4.5 mm along | 882° | 0.89 | 37.5 J |
| Under the cord | 1,594° | 1.00 | 44.3 J |

With the usual 25 mm blank and 200 steps of treading, 32.7 J becomes 35.5 J.

### For the owner to decide

These look deliberate, but could mislead a learner.

- **Swapped readings show no shrinking, and give no error.** With 10 and 18, or 18 and 60, the preview is the leg on the lathe. So it is with `{.turned = 8}` alone, since `later` is then 10. NOTES.md already asks about this.
- **Through lathe.h, a bad meter reading can cost the leg.** After `lathe_try_Lathe_dried_between` refuses a NaN on the lathe's own heap, the next step gives `lathe_HEAP_LOST`. README.md warns of it. With a null heap, or the wrapper, the lathe survives.
- **A curved blade rides on the wood that its edge meets first, which needn't be the highest.** Put a 27 mm knot at sector 40 of ring 190 of a 25 mm leg. Hold a blade 20 mm wide with 3 mm of sweep 200 mm along, at distance 0, 15° and 40 N, and tread with 400 N for 50 steps. The knot never reaches the tool, and the bite is 0.333 mm, but ring 200 is cut to 2.333 mm below the knot without a gouge. That's natural, but the limit on short strokes in README.md, and "the highest wood under the blade" in NOTES.md, are worded as if every blade were flat.

### What was tried

All of it was from C++, against a release build.

- **A second model of the whole step,** on 4,000 random blanks, rigs and sets of tools, for 15 million steps with gouges, stalls, snaps and honing. The turn, pose, resistance, activity, shavings and their order, wear and finish all agreed, once the model made the same choices as in bugs 1 and 2.
- **40,000 previews** of those legs, against the ellipse worked out directly. All agreed, to within rounding.
- **Each bounded argument** at both ends of its range and just outside, and as NaN, infinity, −0 or the extreme integers. The wrapper refused just the bad ones. After 200,000 refusals a lathe still matched its twin, and memory hadn't grown.
- **Eight threads,** each stepping a lathe made on another thread and making bad calls, while all previewed a shared one. Their answers were the same. The address and undefined-behavior sanitizers found nothing here, or in the bad calls above.
- **Size.** A step takes about a microsecond, with 400 rings or a million, and 12 with the widest blade on very fast wood.
- **README.md's example and the demo** print what they say.

## 2027-01-08, at d5f82dd

A second review of the same code, which looked where the first didn't. It found two more bugs, and the two above still stand. The inputs use the same rig, wood, breaking thickness and cord, with tool 0 and a flat blade at 15°.

### 3. A leg that's too thin where two rings meet doesn't snap, even when it's cut in two

**Input.** Every radius is 11 mm. Tread with 500 N throughout. Hold a blade 1 mm wide at distance 0 and 60 N, for 78 steps at 200.5 mm along, and then for 50 at 201.5 mm.

**Right answer.** The leg snaps. Sectors 0 to 35 of ring 200 are cut to the axis, and so are sectors 36 to 71 of ring 201, so no wood joins the two rings. SPEC.md says that a leg cut below its breaking thickness snaps, and can't be turned further. NOTES.md gives only a single ring's thickness, and by that measure each of these is still 11 mm.

**What it did.** No step reports `snapped`, and `snapped_at()` is empty. The cord goes on driving the loose half. In 300 more steps, a 20 mm blade held 350 mm along, at distance 10.5 mm and 40 N, takes 720,000 cells off it.

Parting it completely takes exact timing, but two ordinary gouges side by side are enough to miss a snap. Make every radius 7.5 mm, tread with 400 N throughout, and use a 20 mm blade at distance 0 and 150 N. Take 100 steps with it clear, 100 at 200 mm along, 80 clear, and 100 at 220 mm. Sector 0 of ring 209 and sector 36 of ring 210 are then both 4.25 mm, so the wood that joins those rings is 8.5 mm through the axis. The leg holds. With the second jab at 219 mm, the same 8.5 mm snaps it. Of the 300 waits from 1 to 300 steps between the jabs, 30 left a whole leg that was too thin.

### 4. A program that passes the wrapper a `lathe_Chisel` no longer builds

**Input.** A program that mounts a `pole_lathe::Lathe`, and then has:

```cpp
const lathe_Chisel chisel{.blade = {20000, 0}, .along = 200000, .distance = 24500,
                          .angle = 15, .pressure = 40};
lathe.step(400, chisel);
```

**Right answer.** It builds, and reports 97.3 N of resistance, as it does at 50c02ee, before tools could wear. That ticket (d94f312) says that a chisel that names no tool is tool 0, "so today's teaching program still builds".

**What it did.** gcc 12 stops with `cannot convert ‘const lathe_Chisel’ to ‘const pole_lathe::Chisel&’`. Two other things that built then are errors now: passing a `pole_lathe::Chisel` to the program's own `void read(lathe_Chisel &)`, and clearing one with `memset` under `-Wall -Wextra -Werror`. This is minor, since the compiler reports it, and the old demo and C++ tests still build and pass.

### For the owner to decide

- **Following README.md's advice on heaps can abort the process.** It says to give each lathe its own heap, but not that its reports then have to be freed on that heap. After `lathe_try_Lathe_step(&heap, …)`, a plain `lathe_drop_Report(&report)` aborted with `free(): invalid size`. `lathe_TRY(&heap, lathe_drop_Report(&report))` works. Stet's C-API.md gives that rule, but lathe.h's comment on the drops doesn't. The wrapper isn't affected.
- **A chisel that's held in the air can stall the lathe, and be worn.** Put a 27 mm knot at sector 40 of rings 195 to 204 of a 25 mm leg, and hold a 20 mm blade 200 mm along, at distance 26 mm. At 0° and 200 N, a tread of 200 N from rest reports `stalled` for all of 500 steps, with the knot on the far side. At 15° and 40 N, a return of 114° that never brings the knot to the tool costs 686,600 points. Both follow from the accepted rule that the bevel rides on the highest wood all the way round, but README.md warns only that such a chisel takes nothing.
- **A jab just before a sector's far side takes the whole sector for almost no work.** On a 25 mm leg, tread with 400 N, and after 8 steps jab a 20 mm blade in 200 mm along, at distance 0 and 150 N. It gouges out 65,000 cells for 7% of the work that its cutting force implies. NOTES.md says that a sector is cut all at once, but also that a deep cut into slow wood may only stall. Which of those a learner gets is partly luck.
- **A narrow, pointed blade can be in the wood and report `clear`,** since it's measured only at the middle of each ring. Hold one that's 2 mm wide, with 3 mm of sweep, at distance 24.5 mm and 4 N on a 25 mm leg, and tread with 400 N for 500 steps. At 200.5 mm along it takes 36,000 cells. At 200 mm, every step reports `clear`.

### What was tried

All of it was from C++, against a release build.

- **The leg as one solid,** with gouges side by side and 950 runs of a sliding blade. That found bug 3.
- **Old callers,** built against 50c02ee and against today's code. That found bug 4. With no tool named, 2.2 million random steps and 300 previews were the same in both, bit for bit.
- **Changing one thing,** on 3,000 random setups. A leg turned end for end behaved the same, and one that was mounted again from `shape()` spun the same. A harder tread never got the pedal less far, and a harder press never got it further.
- **Sweeps** of the tool's angle, distance and width, the pedal's force, the cord's radius, the moment of a jab, and a blade hanging off each end. After 20,000 strokes, the wood's angle with the pedal up had drifted by only 0.1°.
- **Other hosts.** The answers were the same with `-O0`, `-Ofast`, link-time optimization, static linking, C++23, a plug-in that was loaded twice, other rounding modes, flush-to-zero and floating-point traps. Each still refused a NaN.
- **Memory.** Valgrind found no error or leak with a global lathe, short-lived threads, snapped legs and refused blanks. An hour of turning through lathe.h fitted in a heap of 1 MB, and matched the wrapper.
