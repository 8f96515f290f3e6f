// A C++20 face for the library, which frees its memory and turns its errors into exceptions.
// The generated lathe.h describes each struct's fields, with their units and ranges.
#pragma once

#include <algorithm>
#include <array>
#include <cstdint>
#include <memory>
#include <new>
#include <optional>
#include <span>
#include <stdexcept>
#include <string>
#include <vector>

// Without this the C types have hidden visibility, and gcc warns about each class that holds one.
#ifndef STET_HIDES_NOTHING
#define STET_HIDES_NOTHING
#endif
#include "lathe.h"

namespace pole_lathe {

using Blade = lathe_Blade;
using Drying = lathe_Drying;
using Pose = lathe_Pose;
using Rig = lathe_Rig;
using Ring = lathe_Ring;
using Shaving = lathe_Shaving;
using Timber = lathe_Timber;

inline constexpr int sectors = lathe_sectors;
inline constexpr int ring_width = lathe_ring_width;
inline constexpr int steps_per_second = lathe_steps_per_second;
inline constexpr int tool_count = lathe_tool_count;
inline constexpr std::int64_t blunt = lathe_blunt;

// The wear of tools 1 to 8, in that order. Each is from 0, which is keen, to `blunt`.
using ToolWear = std::array<std::int64_t, tool_count>;

enum class Activity {
  clear = lathe_Activity_clear,
  rubbing = lathe_Activity_rubbing,
  cutting = lathe_Activity_cutting,
  gouging = lathe_Activity_gouging,
  stalled = lathe_Activity_stalled,
  snapped = lathe_Activity_snapped,
};

enum class Finish {
  uncut = lathe_Finish_uncut,
  clean = lathe_Finish_clean,
  torn = lathe_Finish_torn,
};

// How the learner holds the tool. This is the chisel for a new program to use.
struct Chisel {
  Blade blade;
  std::int32_t along;     // Micrometers from the start of the leg to the middle of the edge.
  std::int64_t distance;  // The cut stops this many micrometers from the axis.
  double angle;           // Degrees that the bevel is lifted off the wood.
  double pressure;        // In newtons.
  std::int64_t tool = 0;  // Tools 1 to 8 wear, and tool 0 doesn't.

  operator lathe_Chisel() const {
    return {.blade = blade, .along = along, .distance = distance, .angle = angle,
            .pressure = pressure, .tool = tool};
  }
};

struct Blank {
  std::vector<Ring> rings;
  std::int64_t breaking_thickness;  // In micrometers.
  std::int64_t cord_ring = 0;
  Timber timber = lathe_Timber_green_ash();
};

// Two readings of the moisture meter, each a percentage from 0 to 200.
struct Readings {
  double turned = lathe_green_moisture;  // On the lathe.
  double later = lathe_indoor_moisture;  // At the time that the preview shows.
};

struct Report {
  Activity activity;
  std::int64_t turn;  // In millionths of a degree, and positive toward the tool.
  double resistance;  // In newtons.
  std::vector<Shaving> shavings;
  std::int64_t wear = 0;  // The points that the step added to the tool in hand.
};

// Each call throws std::invalid_argument for a value that's out of range, and then changes nothing.
class Lathe {
 public:
  explicit Lathe(const Blank &blank, const Rig &rig = lathe_Rig_typical(),
                 const ToolWear &wear = {}) {
    const lathe_Blank borrowed{
        .rings = {blank.rings.data(), blank.rings.size()},
        .timber = blank.timber,
        .breaking_thickness = blank.breaking_thickness,
        .cord_ring = blank.cord_ring,
    };
    lathe_IntArray8 points;
    std::ranges::copy(wear, points.data);
    lathe_LatheOrBadBlank mounted;
    throw_if_stopped(lathe_try_Lathe_with_wear(nullptr, &borrowed, &rig, &points, &mounted));
    if (mounted.kind != lathe_LatheOrBadBlank_ok) throw std::invalid_argument(why(mounted.failed));
    handle_ = mounted.ok;
  }

  Lathe(const Lathe &) = delete;
  Lathe &operator=(const Lathe &) = delete;
  ~Lathe() { lathe_drop_Lathe(&handle_); }

  // Runs the lathe for one millisecond.
  Report step(double pedal_force, const Chisel &chisel) {
    return checked_step(pedal_force, chisel);
  }

  // The leg as it is now. The span lasts until the next step.
  std::span<const Ring> shape() const {
    const lathe_RingSlice rings = lathe_Lathe_shape(&handle_);
    return {rings.data, rings.size};
  }

  // What the latest shaving left at one sector of one ring.
  Finish finish(std::size_t ring, std::size_t sector) const {
    const lathe_RingFinishSlice rings = lathe_Lathe_finish(&handle_);
    if (ring >= rings.size || sector >= sectors) throw std::invalid_argument("no such spot");
    return Finish{rings.data[ring].spots.data[sector]};
  }

  // The shape that the leg would have at the later reading. It's nowhere thicker than on the lathe.
  std::vector<Ring> dried(const Drying &drying = lathe_Drying_ash(),
                          const Readings &readings = {}) const {
    const lathe_Readings plain{.turned = readings.turned, .later = readings.later};
    lathe_RingList rings;
    throw_if_stopped(lathe_try_Lathe_dried_between(nullptr, &handle_, &drying, &plain, &rings));
    const Owner<lathe_RingList> owner(&rings, lathe_drop_RingList);
    return {rings.data, rings.data + rings.size};
  }

  Pose pose() const { return lathe_Lathe_pose(&handle_); }

  // The ring where the leg snapped, if it has.
  std::optional<std::int64_t> snapped_at() const {
    const lathe_IntOrNone ring = lathe_Lathe_snapped_at(&handle_);
    return ring.is_some ? std::optional(ring.value) : std::nullopt;
  }

  // A tool's wear, in points. Tool 0 always reads 0.
  std::int64_t wear(std::int64_t tool) const {
    std::int64_t points;
    throw_if_stopped(lathe_try_Lathe_wear(nullptr, &handle_, tool, &points));
    return points;
  }

  // Takes 50,000,000 points off a tool's wear for each of up to 100 passes, until it's keen.
  void hone(std::int64_t tool, std::int64_t passes) {
    throw_if_stopped(lathe_try_check_honing(nullptr, tool, passes));
    lathe_Lathe_hone(&handle_, tool, passes);
  }

  // This is for older programs, as the end of this file explains.
  template <class = void>
  Report step(double pedal_force, const lathe_Chisel &chisel);

 private:
  template <class T>
  using Owner = std::unique_ptr<T, void (*)(T *)>;

  // A step that's refused would lose the lathe, so its controls are checked first.
  Report checked_step(double pedal_force, const lathe_Chisel &chisel) {
    throw_if_stopped(lathe_try_check_controls(nullptr, pedal_force, &chisel));
    lathe_Report report = lathe_Lathe_step(&handle_, pedal_force, &chisel);
    const Owner<lathe_Report> owner(&report, lathe_drop_Report);
    const Shaving *first = report.shavings.data;
    return {
        .activity = Activity{report.activity},
        .turn = report.turn,
        .resistance = report.resistance,
        .shavings = {first, first + report.shavings.size},
        .wear = report.wear,
    };
  }

  static void throw_if_stopped(lathe_TryStatus status) {
    if (status == lathe_RETURNED) return;
    if (status == lathe_OUT_OF_MEMORY) throw std::bad_alloc();
    if (status == lathe_PANICKED) throw std::invalid_argument(lathe_stopped());
    throw std::runtime_error(lathe_stopped());
  }

  static std::string why(const lathe_BadBlank &bad) {
    switch (bad.kind) {
      case lathe_BadBlank_empty:
        return "the blank has no rings";
      case lathe_BadBlank_too_thin:
        return "ring " + std::to_string(bad.too_thin) + " is below the breaking thickness";
      case lathe_BadBlank_cord_off_end:
        return "the cord is off the end of the blank";
    }
    throw std::logic_error("pole_lathe.hpp is older than the library");
  }

  lathe_Lathe handle_;
};

// ---- For older programs ----
//
// A new program needs nothing below this line.
//
// Before tools could wear, Chisel was just another name for lathe.h's lathe_Chisel, and programs
// mixed the two. Chisel is now a type of its own so that its tool can default to 0. Without that,
// an initializer that names no tool would fail under -Wextra -Werror, and a chisel that's filled in
// field by field would hold any tool. What follows keeps each type working where the other belongs.

// This lets the wrapper's step take a lathe_Chisel. It's a template only so that a chisel in
// braces, which fits either type, goes to the other step and isn't ambiguous.
template <class>
Report Lathe::step(double pedal_force, const lathe_Chisel &chisel) {
  return checked_step(pedal_force, chisel);
}

// These let the four calls of lathe.h that take a chisel take a Chisel. They take it by pointer,
// and a pointer doesn't convert as the value does. C++ finds them by that argument's namespace.
inline void lathe_check_controls(double pedal_force, const Chisel *chisel) {
  const lathe_Chisel plain = *chisel;
  ::lathe_check_controls(pedal_force, &plain);
}

inline lathe_TryStatus lathe_try_check_controls(lathe_Heap *heap, double pedal_force,
                                                const Chisel *chisel) {
  const lathe_Chisel plain = *chisel;
  return ::lathe_try_check_controls(heap, pedal_force, &plain);
}

inline lathe_Report lathe_Lathe_step(lathe_Lathe *lathe, double pedal_force, const Chisel *chisel) {
  const lathe_Chisel plain = *chisel;
  return ::lathe_Lathe_step(lathe, pedal_force, &plain);
}

inline lathe_TryStatus lathe_try_Lathe_step(lathe_Heap *heap, lathe_Lathe *lathe,
                                            double pedal_force, const Chisel *chisel,
                                            lathe_Report *report) {
  const lathe_Chisel plain = *chisel;
  return ::lathe_try_Lathe_step(heap, lathe, pedal_force, &plain, report);
}

}  // namespace pole_lathe
