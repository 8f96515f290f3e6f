// A program that includes the wrapper for its chisel, but makes lathe.h's plain calls. It doesn't
// say `using namespace pole_lathe`, so only the chisel's type can lead it to their overloads.
#include <algorithm>
#include <cstdio>
#include <vector>

#include "pole_lathe.hpp"

int main() {
  lathe_Ring ring;
  std::ranges::fill(ring.radii.data, 25'000);
  const std::vector rings(400, ring);
  const lathe_Blank blank{.rings = {rings.data(), rings.size()}, .timber = lathe_Timber_green_ash(),
                          .breaking_thickness = 10'000, .cord_ring = 0};
  const lathe_Rig rig = lathe_Rig_typical();
  lathe_LatheOrBadBlank mounted = lathe_Lathe_new(&blank, &rig);
  if (mounted.kind != lathe_LatheOrBadBlank_ok) return 1;

  const pole_lathe::Chisel chisel{.blade = {.width = 20'000, .sweep = 0}, .along = 200'000,
                                  .distance = 24'500, .angle = 15, .pressure = 40};
  lathe_check_controls(400, &chisel);
  lathe_Report report = lathe_Lathe_step(&mounted.ok, 400, &chisel);
  std::printf("%.1f N\n", report.resistance);
  lathe_drop_Report(&report);
  lathe_drop_Lathe(&mounted.ok);
}
