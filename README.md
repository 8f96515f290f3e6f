# Turning on a pole lathe

A library for C++ that simulates turning a chair leg on a foot-powered lathe. Your program supplies the rough blank, the pedal force and the chisel, and keeps the controls and graphics. The library couples the pedal, cord and springy pole, shaves the wood, and stalls or gouges when a cut is too deep. It gives back the shape, the shavings, the tool's resistance and a preview of the leg once it has dried oval.

## Build it and run the demo

```sh
stet release lathe.stet --lib c -o out
(cd out && cc -O2 -c lathe_rt.c lathe_try.c)
c++ -std=c++20 -O2 -Iout -Ihosts/cpp hosts/cpp/demo.cpp out/*.o out/liblathe.a -pthread -o out/demo
out/demo
```

The demo turns a Windsor leg and then spoils it. [This is what it prints](hosts/cpp/demo.txt). Build your own program the same way.

## Call it

```cpp
#include <algorithm>
#include <cstdio>

#include "pole_lathe.hpp"

int main() {
  // Lengths on the wood are in micrometers. This blank is 400 mm long and 50 mm thick.
  pole_lathe::Ring ring;
  std::ranges::fill(ring.radii.data, 25'000);
  pole_lathe::Lathe lathe({.rings = std::vector(400, ring), .breaking_thickness = 10'000});

  const pole_lathe::Chisel chisel{
      .blade = {.width = 20'000, .sweep = 0},
      .along = 200'000,    // Halfway along the leg.
      .distance = 24'500,  // The cut stops this far from the axis.
      .angle = 15,         // Degrees that the bevel is lifted off the wood.
      .pressure = 40,      // Newtons.
  };

  // Each step is a millisecond. Tread with 400 N for half a second, and then let the pedal up.
  long long cells = 0;
  for (int ms = 0; ms < 1000; ++ms) {
    const pole_lathe::Report report = lathe.step(ms < 500 ? 400 : 0, chisel);
    for (const auto &shaving : report.shavings) cells += shaving.outer - shaving.inner;
  }

  // 720000 cells, radius 24.50 mm, 23.64 mm when dry
  std::printf("%lld cells, radius %.2f mm, %.2f mm when dry\n", cells,
              lathe.shape()[200].radii.data[0] / 1e3, lathe.dried()[200].radii.data[0] / 1e3);
}
```

- **The grid** has a ring for each millimeter of the leg, with a radius every 5°. A *cell* is one micrometer of one radius.
- **Call `step` once for each millisecond** that has passed. The demo's half hour at the lathe takes about half a second.
- **A report** has the shavings, the resistance in newtons, how far the wood turned, and one of `clear`, `rubbing`, `cutting`, `gouging`, `stalled` and `snapped`.
- **To draw,** use `shape()`, `dried()`, `snapped_at()`, and `pose()` for the pedal and the wood's angle.
- **For another lathe or wood,** pass your own `Rig`, `Timber` or `Drying`. out/lathe.h gives each field's unit and range.
- Nothing else may use a `Lathe` while a thread steps it.

## What's proved

These hold for every blank and every sequence of controls:

- Wood is cut only in a step that turns it toward the tool, and only in the sectors that pass the tool.
- No radius ever grows, on the lathe or in the drying preview.
- Each cell that's removed is in exactly one reported shaving, and no other cell is in any.
- A step reports `snapped` exactly when the leg is somewhere below its breaking thickness. After that, no step changes anything.
- The chisel takes only wood that's under its blade. It cuts no closer to the axis than it's held, unless that step reports `gouging` or `snapped`.
- A blank whose numbers are in range is mounted as given, unless it's empty, is already too thin, or has the cord off its end.
- No index is out of range, and no integer overflows.

**Only tested:** all that depends on forces. That's how the pedal and pole turn the wood, that the chisel cuts and by how much, when it stalls or gouges, and its resistance. So are the shape of the dried oval, and the C++ wrapper. The figures are plausible, but weren't measured on a real lathe.

**Checked at run time:** the range of each number that C++ passes in. A bad one, such as a NaN, throws `std::invalid_argument` and changes nothing. Four conversions from floats to integers are checked too, and those ranges are meant to keep them from failing.

## Files

| File | What it has |
|-|-|
| lathe.stet | The lathe, its step, and the main claims |
| leg.stet | The grid of radii, shavings and snapping |
| drive.stet | The pedal, cord and pole |
| chisel.stet | The depth of a cut, gouging and drag |
| timber.stet, drying.stet | The wood's weight and hardness, and how it shrinks |
| hosts/cpp/ | The C++ wrapper, the demo and their tests, which test/hosts.sh runs |
| NOTES.md | Open questions, and the model's other rules |
