# Turning on a pole lathe

A library for C++ that simulates turning a chair leg on a foot-powered lathe. Your program supplies the rough blank, the pedal force and the chisel, and keeps the controls and graphics. The library couples the pedal, cord and springy pole, shaves the wood, and stalls or gouges when a cut is too deep. Edges go dull, and tear the grain until they're honed. It gives back the shape and its finish, the shavings, the tool's resistance and a preview of the leg once it has dried oval.

## Build it and run the demo

```sh
stet release lathe.stet --lib c -o out
(cd out && cc -O2 -c lathe_rt.c lathe_try.c)
c++ -std=c++20 -O2 -Iout -Ihosts/cpp hosts/cpp/demo.cpp out/*.o out/liblathe.a -pthread -o out/demo
out/demo
```

The demo turns a Windsor leg and then spoils it. Then it does one job with good and bad timing, and hones the tool for a finishing cut. [This is what it prints](hosts/cpp/demo.txt). Build your own program the same way.

## Call it

```cpp
#include <algorithm>
#include <cstdio>

#include "pole_lathe.hpp"

int main() {
  // Lengths on the wood are in micrometers. This blank is 400 mm long and 50 mm thick.
  pole_lathe::Ring ring;
  std::ranges::fill(ring.radii.data, 25'000);
  pole_lathe::Lathe lathe({.rings = std::vector(400, ring), .breaking_thickness = 10'000});

  const pole_lathe::Chisel chisel{
      .blade = {.width = 20'000, .sweep = 0},
      .along = 200'000,    // Halfway along the leg.
      .distance = 24'500,  // The cut stops this far from the axis.
      .angle = 15,         // Degrees that the bevel is lifted off the wood.
      .pressure = 40,      // Newtons.
  };

  // Each step is a millisecond. Tread with 400 N for half a second, and then let the pedal up.
  long long cells = 0;
  for (int ms = 0; ms < 1000; ++ms) {
    const pole_lathe::Report report = lathe.step(ms < 500 ? 400 : 0, chisel);
    for (const auto &shaving : report.shavings) cells += shaving.outer - shaving.inner;
  }

  // 720000 cells, radius 24.50 mm, 23.64 mm when dry
  std::printf("%lld cells, radius %.2f mm, %.2f mm when dry\n", cells,
              lathe.shape()[200].radii.data[0] / 1e3, lathe.dried()[200].radii.data[0] / 1e3);
}
```

- **The grid** has a ring for each millimeter of the leg, with a radius every 5°. A *cell* is one micrometer of one radius.
- **A leg snaps** when a ring, or its joint with a neighbor, is cut below the breaking thickness. A blank like that is refused, naming the first ring that's too thin, or whose joint with the ring before it is.
- **Call `step` once for each millisecond** that has passed. The demo's half hour at the lathe takes about half a second.
- **A report** has the shavings, the resistance in newtons, how far the wood turned, the points of wear that the step added, and one of `clear`, `rubbing`, `cutting`, `gouging`, `stalled` and `snapped`.
- **`gouging` means that the step scarred the leg,** and its shavings show where. A cut that's too deep reports `cutting` until its sector has passed the tool, so it may stall the lathe and leave no mark.
- **A sector comes off whole** as its far side passes the tool, however late the jab began.
- **A blade rides on the wood that its edge meets first,** all the way round. For a flat blade that's the highest wood under it. A curved one may clear a high spot near its corner.
- **So a pressed chisel can take nothing.** Strokes that never bring that wood to the tool sink the edge no more than one bite below where it rides, or 2 mm more if they gouge. If the rest of the wood is lower than that, they only report `rubbing`. A longer stroke takes the high spot off.
- **That wood drags on the chisel all the way round,** so it can stall the lathe or wear the tool before it arrives.
- **A blade is measured only at the middle of each ring.** A narrow, pointed one that's between two rings can be in the wood and report `clear`.
- **To draw,** use `shape()`, `finish(ring, sector)`, `dried()`, `snapped_at()`, and `pose()` for the pedal and the wood's angle.
- **For another lathe or wood,** pass your own `Rig`, `Timber` or `Drying`. out/lathe.h gives each field's unit and range.
- Nothing else may use a `Lathe` while a thread steps it.

### Tools that go dull

```cpp
// The wear of tools 1 to 8, from 0 (keen) to 1,000,000,000 (blunt). Leave it out for keen tools.
pole_lathe::Lathe lathe(blank, lathe_Rig_typical(), {600'000'000, 0, 0, 0, 0, 0, 0, 0});

chisel.tool = 1;
lathe.step(400, chisel);
if (lathe.wear(1) >= pole_lathe::blunt / 2) lathe.hone(1, 20);  // Passes of the stone.
```

- **A chisel that names no tool is tool 0,** which never wears.
- **Lift the chisel for the return.** Cutting wears the edge a little, and gouging or wood that turns back over it wears it far more. NOTES.md has the figures.
- **A blunt edge takes a quarter of the bite,** and twice the force for the same shaving. So pressing harder may stall the lathe.
- **A spot's finish** is `uncut`, `clean` or `torn`. An edge that's at least half blunt tears the wood, as does a step that gouges or snaps it. A later shaving can leave it clean again.
- **Through lathe.h,** mount worn tools with `lathe_Lathe_with_wear`, and read every ring's finish with `lathe_Lathe_finish`. An initializer that leaves out a `lathe_Chisel`'s `tool` makes it 0, though `-Wextra` may warn. If you fill one in field by field, set its `tool` too.

### Programs from before tools could wear

`pole_lathe::Chisel` and `lathe_Chisel` are different types. The wrapper's `step` takes either, and checks its numbers alike.

| If your program | Write this instead |
|-|-|
| Passes a `pole_lathe::Chisel` to its own `void read(lathe_Chisel &)` | `void read(pole_lathe::Chisel &)` |
| Clears a `pole_lathe::Chisel` with `memset` | `chisel = {};` |
| Declares a `lathe_Chisel`, and then fills it in field by field | `lathe_Chisel chisel{};`, which makes its tool 0 |
| Initializes a `lathe_Chisel` with no tool, under `-Wextra -Werror` | `.tool = 0`, or `-Wno-missing-field-initializers` |
| Gives `&Lathe::step` to `auto` or `std::bind` | A lambda, or a cast to `Report (Lathe::*)(double, const Chisel &)` |

### Previews by the moisture meter

```cpp
// A blank that was turned at 22% moisture, as it will be after a kiln takes it to 6%.
const auto dry = lathe.dried(lathe_Drying_ash(), {.turned = 22, .later = 6});
```

- **Each reading is a percentage from 0 to 200.** Wood keeps its size until it's down to 30%, so a reading above 30 counts as 30. If you leave them out, `turned` is 30 and `later` is 10.
- **A `Drying`'s shrinkages are those from 30% to 10%.** The preview multiplies each by (turned − later) ÷ 20.
- **A preview never shows swelling.** If `later` is the higher reading, you get the leg as it is on the lathe.
- **Through lathe.h,** call `lathe_Lathe_dried_between`, and set both fields of its `lathe_Readings`.

### Bad numbers

Each number that C++ passes in is checked against its range at run time. What a bad one does, such as a NaN from an input device, depends on how you call:

- **Through pole_lathe.hpp,** it throws `std::invalid_argument` and changes nothing.
- **Through lathe.h,** it aborts the process. A `lathe_try_` call returns a status instead, but **a step that's refused loses the lathe,** and the leg with it. So call `lathe_try_check_controls` before each step, with a null heap, and skip the step unless it gives `lathe_RETURNED`. The same goes for honing, whose check is `lathe_try_check_honing`. Any other refused call loses every lathe on the heap that it was given, so give each lathe its own heap, and give `lathe_try_Lathe_dried`, `lathe_try_Lathe_dried_between` and `lathe_try_Lathe_wear` a null one.

Either way, running out of memory in a plain `lathe_Lathe_step`, which the wrapper uses, aborts the process.

### Freeing memory without the wrapper

**Free each report, each preview and the lathe on the heap that made it,** by putting its drop inside `lathe_TRY(&heap, …)`. A plain drop of something that was made on a heap crashes the process. It's right only for what was made with a null heap, or by a plain call. Every step and honing of a lathe has to use that lathe's heap too.

```cpp
#include <algorithm>
#include <cstdio>
#include <vector>

#include "lathe.h"

// lathe_TRY uses a setjmp, so keep it in a function of its own, away from your variables.
void drop(lathe_Heap &heap, lathe_Report &report) { lathe_TRY(&heap, lathe_drop_Report(&report)); }
void drop(lathe_Heap &heap, lathe_Lathe &lathe) { lathe_TRY(&heap, lathe_drop_Lathe(&lathe)); }

int main() {
  lathe_Ring ring;
  std::ranges::fill(ring.radii.data, 25'000);
  const std::vector rings(400, ring);
  const lathe_Blank blank{.rings = {rings.data(), rings.size()}, .timber = lathe_Timber_green_ash(),
                          .breaking_thickness = 10'000, .cord_ring = 0};
  const lathe_Rig rig = lathe_Rig_typical();
  const lathe_Chisel chisel{.blade = {.width = 20'000, .sweep = 0}, .along = 200'000,
                            .distance = 24'500, .angle = 15, .pressure = 40, .tool = 0};

  lathe_Heap heap{};  // Don't move or copy it once it has been used.
  lathe_LatheOrBadBlank mounted;
  if (lathe_try_Lathe_new(&heap, &blank, &rig, &mounted) != lathe_RETURNED) return 1;
  if (mounted.kind != lathe_LatheOrBadBlank_ok) return 1;
  lathe_Lathe &lathe = mounted.ok;

  long long cells = 0;
  for (int ms = 0; ms < 1000; ++ms) {
    const double force = ms < 500 ? 400 : 0;
    if (lathe_try_check_controls(nullptr, force, &chisel) != lathe_RETURNED) continue;

    lathe_Report report;
    if (lathe_try_Lathe_step(&heap, &lathe, force, &chisel, &report) != lathe_RETURNED) return 1;
    for (std::size_t at = 0; at < report.shavings.size; ++at) {
      cells += report.shavings.data[at].outer - report.shavings.data[at].inner;
    }
    drop(heap, report);  // This frees its shavings too.
  }

  // This preview is made with a null heap, so it has a plain drop.
  const lathe_Drying ash = lathe_Drying_ash();
  lathe_RingList dry;
  if (lathe_try_Lathe_dried(nullptr, &lathe, &ash, &dry) != lathe_RETURNED) return 1;
  // 720000 cells, 23.64 mm when dry
  std::printf("%lld cells, %.2f mm when dry\n", cells, dry.data[200].radii.data[0] / 1e3);
  lathe_drop_RingList(&dry);

  drop(heap, lathe);
}
```

A call that's refused on a heap frees all that was made on it. Don't use or free that lathe or its reports afterward.

## What's proved

These hold for every blank, rig, wear and sequence of controls whose numbers are in range.

**The wood**
- Wood is cut only in a step that turns it toward the tool, and only in the sectors that pass the tool.
- No radius ever grows, on the lathe or in the drying preview.
- Each cell that's removed is in exactly one reported shaving, and no other cell is in any.
- A step reports `snapped` exactly when a ring, or the *joint* between two, is below the breaking thickness, measured through the axis. A joint has the lesser of its two rings' radii in each sector. The leg snaps at the ring of its last shaving. After that, no step changes anything.
- A blank is mounted as given, at rest, unless it's empty, is already too thin at a ring or a joint, or has the cord off its end.

**The pedal**
- When the wood turns toward the tool, `pose()` shows the pedal going down. When it turns back, the pedal goes up. The pose's angle moves by exactly the reported turn.
- That turn matches the cord that moved, to 10 nanometers.
- Unless it's already moving that way, a step turns the wood toward the tool only if the foot pulls harder than the pole.
- Unless the leg snaps, which stops everything, taking wood off never adds to the energy of the moving parts, even under the cord, and takes away only the shavings' own. Both hold to one part in a trillion, plus a trillionth of a joule.

**The chisel**
- It takes only wood that's under its blade. Unless the leg snaps, all such wood that passes is cut down to the edge, and only a gouge goes further.
- The edge sinks one *bite*, the depth of one pass, below where it would first touch the spinning wood. It goes no closer to the axis than it's held. A flat blade first touches the highest wood under it. A curved one may clear a high spot near its corner, and so cut more than a bite below that spot.
- A cut is *too deep* if it's deeper than the bevel supports, which is 1.5 mm near 0° and 0.46 mm at 45°. When a sector with such a cut passes the tool, the step reports `gouging`, or `snapped` if the leg snaps. No other step reports `gouging`.
- A `gouging` step has a shaving that's thicker than the bevel supports. A `cutting` step has none.
- A gouge goes exactly 2 mm deeper, or to the axis, in just those sectors where the cut was too deep. No cut goes deeper than that, even one that snaps the leg.
- A step that reports `clear`, `rubbing` or `stalled` has no shavings. On a whole leg, it reports `clear` exactly when the edge is held clear of the wood at the middle of every ring.

**Stalls**
- A step that reports `stalled` leaves the wood still, and the cord's pull is at most 0.1% more than the chisel's drag.
- Against a return, the drag is the bevel's friction, acting at the highest wood that the blade touches. That holds at every angle.
- A tread or a return from rest always stalls if the drag is as great as the pull, and the pedal has room to move.
- If the chisel holds wood still that the foot or the pole would have turned by a thousandth of a degree or more, the step reports `stalled`. That isn't proved for a step that begins with the wood moving against the pull.
- Those last two are proved for pulls of over a millionth of a newton.

**Wear and the finish**
- Tools start keen, or with the wear that you give, and tool 0 always reads 0. Every spot starts `uncut`.
- A step adds exactly the wear that it reports to the tool in hand, and none to any other. Only honing lowers a tool's wear.
- That wear is a point for each cell shaved, or 100 if the step reports `gouging`. If the wood turns back and the tool's angle is above 0°, it's 500 for each degree turned and each newton of reported resistance, to within 0.501 of a point. Either way it stops at blunt.
- A step's bite is a keen edge's times (1 − ¾ × dullness), to the nearest micrometer with halves up. Dullness is the wear that the step began with, as a share of blunt. Held the same way, a duller edge never has a deeper bite.
- The finish changes only at the spots of a step's shavings. Each of those is left `torn` if the step began at least half blunt or reports `gouging` or `snapped`, and otherwise `clean`.
- Honing takes 50,000,000 points a pass off one tool, down to 0, and changes nothing else.

**The preview,** with any shrinkages and bark sector
- Readings of 30 and 10 give exactly the preview with no readings, and leave the shrinkages as given.
- With all else the same, a lower `later` reading never shows the leg thicker anywhere.
- Two equal readings show the leg exactly as it is on the lathe. So does a `later` reading that's above `turned`, or is 30 or more.

**No call panics.** That covers every index, all integer arithmetic and every conversion from a float. It doesn't cover running out of memory.

### Where the proofs stop

These are only tested:

- **The sizes of the forces, and so how fast the wood turns.** That's the chisel's drag on a forward turn and the radius that it acts at, what a dull edge adds, the pull of the foot and the pole, the leg's inertia, and the radius that the cord winds at. The proofs about the pedal and stalls take these as the code works them out, so a wrong force could cause a stall or miss one. The drive is compared with a plain model on generated rigs.
- **The energy of a whole step.** The proof starts from the speed that the foot, the pole and the drag leave. That those add nothing with the foot off is tested on generated rigs, allowing for the small error of moving a millisecond at a time.
- **The reported resistance.** The proof about the wear of a return takes it as reported, and assumes that it's a number that isn't negative.
- **How slow the wood has to be before it stalls.**
- **How the tool's angle scales the bite.** The bite is proved to follow from the pressure, the hardness, the blade's width and a sine. That the sine is right, and so that the chisel cuts at all, is only tested.
- **The order of a step's shavings,** and so where a cut snaps the leg if it could in several places. The same goes for which ring a refused blank names.
- **The shape of the dried oval,** which way it lies, and how far it shrinks for a given fall in moisture, or that it shrinks at all.
- **The C++ wrapper,** and that `check_controls` and `check_honing` refuse just what a step or honing would.

Nothing checks the figures against a real lathe. They're plausible, but weren't measured.

## Files

| File | What it has |
|-|-|
| lathe.stet | The lathe and its step |
| step_rules.stet | The rules that a step is proved to keep |
| leg.stet | The grid of radii, shavings and snapping |
| drive.stet | The pedal, cord and pole |
| chisel.stet | The depth of a cut, gouging and drag |
| chisel_terms.stet | The terms in which claims say where the chisel cuts |
| tools.stet | Each tool's wear, what wears it, and honing |
| surface.stet | The finish of each spot |
| timber.stet, drying.stet | The wood's weight and hardness, and how it shrinks |
| trig.stet | Sines and cosines whose ranges the prover can see |
| proofs/ | Lemmas, and saved searches |
| hosts/cpp/ | The C++ wrapper, the demo and their tests, which test/hosts.sh runs |
| test/readme.sh | Builds this page's programs, and runs them under Valgrind |
| NOTES.md | The rules that must always hold, and the model's other rules |
