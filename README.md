# Turning on a pole lathe

This library lets a C++ teaching program simulate turning a chair leg on a foot-powered lathe. Your program supplies the rough blank, the pedal force and the chisel, and keeps the controls and graphics. The library spins the wood forward and back, shaves it, and stalls or gouges when a cut is too deep. It gives back the leg's shape, the tool's resistance, and a preview of the leg once it has dried oval.

## Turn a leg and preview it

This program mounts a blank, cuts it for one stroke of the pedal, and previews the result. It uses the wrapper, pole_lathe.hpp, which frees the library's memory for you.

```cpp
#include <algorithm>
#include <cstdio>
#include <vector>

#include "pole_lathe.hpp"

int main() {
  // Lengths on the wood are in micrometers. This blank is 400 mm long and 50 mm thick.
  pole_lathe::Ring ring;
  std::ranges::fill(ring.radii.data, 25'000);
  pole_lathe::Lathe lathe({.rings = std::vector(400, ring), .breaking_thickness = 10'000});

  const pole_lathe::Chisel chisel{
      .blade = {.width = 20'000, .sweep = 0},
      .along = 200'000,    // Halfway along the leg.
      .distance = 24'500,  // The cut stops this far from the axis.
      .angle = 15,         // Degrees that the bevel is lifted off the wood.
      .pressure = 40,      // Newtons.
  };

  // Each step is a millisecond. Tread with 400 N for half a second, and then let the pedal up.
  long long cells = 0;
  for (int ms = 0; ms < 1000; ++ms) {
    const pole_lathe::Report report = lathe.step(ms < 500 ? 400 : 0, chisel);
    for (const auto &shaving : report.shavings) cells += shaving.outer - shaving.inner;
  }

  // The preview shows the leg as it will be once it has dried indoors.
  const std::vector<pole_lathe::Ring> dry = lathe.dried();

  // 720000 cells, radius 24.50 mm, 23.64 mm when dry
  std::printf("%lld cells, radius %.2f mm, %.2f mm when dry\n", cells,
              lathe.shape()[200].radii.data[0] / 1e3, dry[200].radii.data[0] / 1e3);
}
```

Save it as leg.cpp in this folder, and run these commands. It prints the line in its last comment.

```sh
stet release lathe.stet --lib c -o out
(cd out && cc -O2 -c lathe_rt.c lathe_try.c)
c++ -std=c++20 -O2 -Iout -Ihosts/cpp leg.cpp out/*.o out/liblathe.a -pthread -o out/leg
out/leg
```

For a whole lesson, build hosts/cpp/demo.cpp the same way. [It turns a Windsor leg, and then spoils it](hosts/cpp/demo.txt).

- **The leg is a grid of radii.** It has a *ring* for each millimeter of its length, and each ring has a radius for each 5° *sector*. A *cell* is one micrometer of one radius.
- **The chisel's pressure and angle set its *bite*,** which is the depth of one pass. A cut is *too deep* if the bevel can't support it, and a gouge then pulls the edge 2 mm deeper.
- **Call `step` once for each millisecond.** Its report has the shavings, the resistance, how far the wood turned and the wear that it added. Its activity is `clear`, `rubbing`, `cutting`, `gouging`, `stalled` or `snapped`. Nothing else may use a `Lathe` while a thread steps it.
- **To draw the lathe,** call `shape()`, `finish(ring, sector)` and `snapped_at()` for the leg, and `pose()` for the pedal and the wood's angle.
- **To simulate another lathe or wood,** pass your own `Rig`, `Timber` or `Drying`. The generated out/lathe.h gives each field's unit and range.
- **A bad number throws `std::invalid_argument` and changes nothing.** That goes for a NaN, anything out of range, and a blank that can't be mounted. Running out of memory in a step aborts the process.

### Preview by the moisture meter

```cpp
// This blank was turned at 22% moisture, and a kiln will take it to 6%.
const auto dry = lathe.dried(lathe_Drying_ash(), {.turned = 22, .later = 6});
```

Each reading is a percentage from 0 to 200. If you leave them out, `turned` is 30 and `later` is 10. Wood keeps its size until it's down to 30%, so a reading above 30 counts as 30. A preview never shows swelling, so if `later` is the higher reading, you get the leg as it is on the lathe.

### Let tools go dull

```cpp
// Tools 1 to 8 each have a wear, from 0 (keen) to 1,000,000,000 (blunt). By default they're keen.
pole_lathe::Lathe lathe(blank, lathe_Rig_typical(), {600'000'000, 0, 0, 0, 0, 0, 0, 0});

chisel.tool = 1;  // A chisel that names no tool is tool 0, which never wears.
lathe.step(400, chisel);
if (lathe.wear(1) >= pole_lathe::blunt / 2) lathe.hone(1, 20);  // Passes of the stone.
```

Cutting wears an edge a little. Gouging wears it far more, and so does wood that turns back over it, so the learner should lift the chisel for the return. A dull edge bites less and drags more.

A spot's finish is `uncut` until a shaving comes off it, and then the latest shaving decides. It's `torn` if the step began with the edge at least half blunt, or gouged or snapped the leg. Otherwise it's `clean`.

## What's proved

These hold for every blank, rig, wear and sequence of controls whose numbers are in range. [NOTES.md](NOTES.md) has the figures that they refer to.

**The wood**
- Wood is cut only in a step that turns it toward the tool, and only where it passes under the blade.
- No radius ever grows, on the lathe or in a preview.
- Each cell that's removed is in exactly one reported shaving, and no other cell is in any.
- A step reports `snapped` exactly when a ring, or the joint between two, is below the breaking thickness. After that, no step changes anything.
- A blank is mounted as given, unless it's empty, is already too thin, or has the cord off its end.

**The pedal**
- The wood turns toward the tool as the pedal goes down, and back as it goes up, by as much as the cord unwinds. Only the foot can start it toward the tool.
- Unless the leg snaps, taking wood off adds no energy to the moving parts and takes away only the shavings' own, apart from rounding.

**The chisel**
- The edge sinks one bite below where it first touches the wood, but no closer to the axis than it's held. It goes 2 mm deeper, or to the axis, in just those sectors where that cut is too deep.
- Every shaving ends at the edge. Unless the leg snaps, all the wood that passes is cut down to it.
- Unless the leg snaps, a step reports `gouging` exactly when a sector whose cut is too deep passes the tool, and its shavings show the scar. A `cutting` step has no shaving that's thicker than the bevel supports.
- A step that reports `clear`, `rubbing` or `stalled` has no shavings. On a whole leg, it reports `clear` exactly when the edge is held clear at the middle of every ring.

**Stalls**
- A step that reports `stalled` leaves the wood still, and the cord's pull is at most 0.1% more than the chisel's drag.
- Against a return, the drag is the bevel's friction, acting at the highest wood that the blade touches.
- A step reports `stalled` if it starts from rest against a drag that's as great as the pull, or if the wood would have turned by a thousandth of a degree and the chisel keeps it still. Both need a pull of over a millionth of a newton, room for the pedal to move, and wood that isn't moving against the pull.

**Wear and the finish**
- Tools start keen, or with the wear that you give. A step wears only the tool in hand, by exactly what it reports, and that follows the figures.
- Only honing lowers a tool's wear, and it changes nothing else.
- Wear shrinks the bite as the figures say, so a duller edge that's held the same way never bites deeper.
- The finish changes only where a shaving is reported, and follows the rule above.

**The preview**
- Readings of 30 and 10 give exactly the preview with no readings, which uses the shrinkages as given.
- With all else the same, a lower `later` reading never shows the leg thicker anywhere.
- A `later` reading that's no lower than `turned`, or is 30 or more, shows the leg exactly as it is.

**No call panics,** unless it runs out of memory.

## What's only tested

- **The sizes of the forces are only tested,** and so are the radius that a forward drag acts at, the radius that the cord winds at, the leg's inertia, and how slow the wood has to be to stall. The proofs take these as the code works them out, so a wrong force could cause a stall or miss one. Tests compare the drive with a plain model.
- **The energy of a whole step** is tested on generated rigs. The proof starts from the speed that the foot, the pole and the drag leave.
- **The reported resistance** is tested. The proof about wear takes it as reported, and assumes that it's a number that isn't negative.
- **The sine that scales the bite** by the tool's angle is tested, so it isn't proved that the chisel cuts at all.
- **The order of a step's shavings** is tested, and so are the ring where a leg snaps if it could in several, and the ring that a refused blank names.
- **The dried oval** is tested for its shape, the way that it lies and how far it shrinks.
- **The C++ wrapper** is tested, as are the two checks below that foretell a refusal.

Nothing checks the figures against a real lathe. They're plausible, but weren't measured.

## Limits of the model

- **A blade rides on the wood that its edge meets first,** so a blank's corners come off first. For a flat blade that's the highest wood under it. A curved one may clear a high spot near its corner.
- **A pressed chisel can take nothing.** Strokes that never bring that wood to the tool cut no more than one bite below where the blade rides, or 2 mm more if they gouge. If the rest of the wood is lower than that, they only report `rubbing`. A longer stroke takes the high spot off.
- **That wood drags on the chisel all the way round,** so it can stall the lathe or wear the tool before it arrives.
- **A sector comes off whole** as its far side passes the tool, however late the jab began. Until then the step reports `cutting` with no shaving from it, even if the cut is too deep.
- **A blade is measured only at the middle of each ring.** A narrow, pointed one that's between two rings can be in the wood and report `clear`.

## Calling lathe.h without the wrapper

Use `lathe_Chisel` here, and set every field of each struct. `lathe_Lathe_with_wear` mounts worn tools, and `lathe_Lathe_dried_between` takes moisture readings.

### Bad numbers

**A bad number in a plain call aborts the process.** A `lathe_try_` call returns a status instead, but **a step or a honing that's refused loses the lathe,** and the leg with it. So first call `lathe_try_check_controls` or `lathe_try_check_honing` with a null heap, and go on only if it gives `lathe_RETURNED`.

**Any call that's refused on a heap frees all that was made on it,** so don't use or free its lathes or reports afterward. Give each lathe its own heap, and give `lathe_try_Lathe_dried`, `lathe_try_Lathe_dried_between` and `lathe_try_Lathe_wear` a null one.

### Freeing memory

**Free each report, each preview and the lathe on the heap that made it,** by putting its drop inside `lathe_TRY(&heap, …)`. A plain drop of something that was made on a heap crashes the process. It's right only for what was made with a null heap, or by a plain call. Every step and honing of a lathe has to use that lathe's heap too.

```cpp
#include <algorithm>
#include <cstdio>
#include <vector>

#include "lathe.h"

// lathe_TRY uses a setjmp, so keep it in a function of its own, away from your variables.
void drop(lathe_Heap &heap, lathe_Report &report) { lathe_TRY(&heap, lathe_drop_Report(&report)); }
void drop(lathe_Heap &heap, lathe_Lathe &lathe) { lathe_TRY(&heap, lathe_drop_Lathe(&lathe)); }

int main() {
  lathe_Ring ring;
  std::ranges::fill(ring.radii.data, 25'000);
  const std::vector rings(400, ring);
  const lathe_Blank blank{.rings = {rings.data(), rings.size()}, .timber = lathe_Timber_green_ash(),
                          .breaking_thickness = 10'000, .cord_ring = 0};
  const lathe_Rig rig = lathe_Rig_typical();
  const lathe_Chisel chisel{.blade = {.width = 20'000, .sweep = 0}, .along = 200'000,
                            .distance = 24'500, .angle = 15, .pressure = 40, .tool = 0};

  lathe_Heap heap{};  // Don't move or copy it once it has been used.
  lathe_LatheOrBadBlank mounted;
  if (lathe_try_Lathe_new(&heap, &blank, &rig, &mounted) != lathe_RETURNED) return 1;
  if (mounted.kind != lathe_LatheOrBadBlank_ok) return 1;
  lathe_Lathe &lathe = mounted.ok;

  long long cells = 0;
  for (int ms = 0; ms < 1000; ++ms) {
    const double force = ms < 500 ? 400 : 0;
    if (lathe_try_check_controls(nullptr, force, &chisel) != lathe_RETURNED) continue;

    lathe_Report report;
    if (lathe_try_Lathe_step(&heap, &lathe, force, &chisel, &report) != lathe_RETURNED) return 1;
    for (std::size_t at = 0; at < report.shavings.size; ++at) {
      cells += report.shavings.data[at].outer - report.shavings.data[at].inner;
    }
    drop(heap, report);  // This frees its shavings too.
  }

  // This preview is made with a null heap, so it has a plain drop.
  const lathe_Drying ash = lathe_Drying_ash();
  lathe_RingList dry;
  if (lathe_try_Lathe_dried(nullptr, &lathe, &ash, &dry) != lathe_RETURNED) return 1;
  // 720000 cells, 23.64 mm when dry
  std::printf("%lld cells, %.2f mm when dry\n", cells, dry.data[200].radii.data[0] / 1e3);
  lathe_drop_RingList(&dry);

  drop(heap, lathe);
}
```

## Programs from before tools could wear

`pole_lathe::Chisel` and `lathe_Chisel` were once the same type. The wrapper's `step` still takes either, and so do lathe.h's calls if you include the wrapper. A few uses need a change.

| If your program | Write this instead |
|-|-|
| Passes a `pole_lathe::Chisel` to its own `void read(lathe_Chisel &)` | `void read(pole_lathe::Chisel &)` |
| Clears a `pole_lathe::Chisel` with `memset` | `chisel = {};` |
| Declares a `lathe_Chisel`, and then fills it in field by field | `lathe_Chisel chisel{};`, which makes its tool 0 |
| Initializes a `lathe_Chisel` with no tool, under `-Wextra -Werror` | `.tool = 0`, or `-Wno-missing-field-initializers` |
| Gives `&Lathe::step` to `auto` or `std::bind` | A lambda, or a cast to `Report (Lathe::*)(double, const Chisel &)` |

## Files

| File | What it has |
|-|-|
| lathe.stet, step_rules.stet | The lathe and its step, and the rules that a step is proved to keep |
| leg.stet, surface.stet | The grid of radii, shavings and snapping, and the finish |
| drive.stet | The pedal, cord and pole |
| chisel.stet, chisel_terms.stet | The depth of a cut, gouging and drag, and the terms for claims about them |
| tools.stet | Wear and honing |
| timber.stet, drying.stet | The wood's weight and hardness, and how it shrinks |
| trig.stet | Sines and cosines whose ranges the prover can see |
| proofs/ | Lemmas and saved searches |
| hosts/cpp/ | The C++ wrapper, the demo and their tests |
| test/ | Scripts that run those, and this page's two programs |

To check a change, run `stet prove --thorough`, and then `stet test --thorough --scripts`.
