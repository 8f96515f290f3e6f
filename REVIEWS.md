# Reviews

## 2027-01-08, at e56c3a7

Two bugs, both in the forces, which aren't proved. Neither loses wood or panics.

Each input uses the typical rig, 400 rings of green ash, a breaking thickness of 10 mm and the cord at ring 0. Rings count from 0.

### 1. On the return, the bevel drags at the radius of a cut that isn't being made, so a stall is missed

**Input.** Every radius is 25 mm. Turn a cove with tool 0: 20 mm wide, 10 mm of sweep, 200 mm along, at distance 15 mm, 15° and 40 N. That takes 15 strokes, each 500 steps at 400 N and then 1,000 at 0 N with the chisel clear. Tread for 500 more steps with it clear. Then take 5,000 steps at 0 N, with the same blade in the cove as tool 1, at distance 0, 15° and 200 N.

**Right answer.** The return stalls with the pedal about 0.17 down. Nothing is cut on a return, and NOTES.md says that with no cut the drag acts "at the highest wood that the blade touches". That's 60 N at 24.025 mm, or 57.7 N on the cord, and the pole's pull fades to 50 N.

**What it did.** All 5,000 steps report `rubbing`. The pedal comes right up, the wood turns back 1,031°, and the tool is worn for all of that. At 1° it does the same. At 0°, with the same 60 N of resistance on the same wood, it stalls after 855°, at 0.171.

A flat blade shows it too, though less. Make sector 40 of rings 195 to 204 a knot of 26 mm, in place of the cove, and press with 170 N. The return stalls at 0.069 at 0°, and at 0.023 at 15°.

### 2. Cutting under the cord gives the lathe energy from nowhere

**Input.** Rings 0 to 5 are a tenon of radius 7 mm, and the rest are 30 mm. Tread with 400 N for 250 steps, with the chisel clear. Then put 0 N on the pedal, and cut under the cord until the wood stops turning forward: tool 0, flat, 3 mm wide, 1.5 mm along, at distance 5 mm, 15° and 15 N. NOTES.md allows that cut.

**Right answer.** With the foot off, the lathe can only spend the energy that it has. That's 37.6 J, in the spinning wood, the moving mass and the bent pole.

**What it did.** It spent 44.3 J: 32.6 left in the pole, 8.2 on damping and 3.4 against the reported resistance. So the cut drives the pedal to the ground, which the freely spinning wood doesn't do. The joules are worked out from the reports, `pose()` and `shape()`.

| The chisel | The wood runs on | The pedal reaches | Energy spent |
|-|-|-|-|
| Clear | 1,053° | 0.94 | 37.6 J |
| Beside the cord, 4.5 mm along | 882° | 0.89 | 37.5 J |
| Under the cord | 1,594° | 1.00 | 44.3 J |

With the usual 25 mm blank and 200 steps of treading, 32.7 J becomes 35.5 J.

### For the owner to decide

These look deliberate, but could mislead a learner.

- **Swapped readings show no shrinking, and give no error.** With 10 and 18, or 18 and 60, the preview is the leg on the lathe. So it is with `{.turned = 8}` alone, since `later` is then 10. NOTES.md already asks about this.
- **Through lathe.h, a bad meter reading can cost the leg.** After `lathe_try_Lathe_dried_between` refuses a NaN on the lathe's own heap, the next step gives `lathe_HEAP_LOST`. README.md warns of it. With a null heap, or the wrapper, the lathe survives.
- **A curved blade rides on the wood that its edge meets first, which needn't be the highest.** Put a 27 mm knot at sector 40 of ring 190 of a 25 mm leg. Hold a blade 20 mm wide with 3 mm of sweep 200 mm along, at distance 0, 15° and 40 N, and tread with 400 N for 50 steps. The knot never reaches the tool, and the bite is 0.333 mm, but ring 200 is cut to 2.333 mm below the knot without a gouge. That's natural, but the limit on short strokes in README.md, and "the highest wood under the blade" in NOTES.md, are worded as if every blade were flat.

### What was tried

All of it was from C++, against a release build.

- **A second model of the whole step,** on 4,000 random blanks, rigs and sets of tools, for 15 million steps with gouges, stalls, snaps and honing. The turn, pose, resistance, activity, shavings and their order, wear and finish all agreed, once the model made the same choices as in bugs 1 and 2.
- **40,000 previews** of those legs, against the ellipse worked out directly. All agreed, to within rounding.
- **Each bounded argument** at both ends of its range and just outside, and as NaN, infinity, −0 or the extreme integers. The wrapper refused just the bad ones. After 200,000 refusals a lathe still matched its twin, and memory hadn't grown.
- **Eight threads,** each stepping a lathe made on another thread and making bad calls, while all previewed a shared one. Their answers were the same. The address and undefined-behavior sanitizers found nothing here, or in the bad calls above.
- **Size.** A step takes about a microsecond, with 400 rings or a million, and 12 with the widest blade on very fast wood.
- **README.md's example and the demo** print what they say.
