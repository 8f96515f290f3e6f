// Tests the library as a C++ program sees it.
#include <algorithm>
#include <cmath>
#include <cstdio>
#include <cstdlib>
#include <functional>
#include <string_view>

#include "pole_lathe.hpp"

using namespace pole_lathe;

#define CHECK(...) check((__VA_ARGS__), #__VA_ARGS__, __LINE__)

namespace {

void check(bool passed, const char *text, int line) {
  if (passed) return;
  std::fprintf(stderr, "tests.cpp:%d: failed: %s\n", line, text);
  std::exit(1);
}

constexpr Chisel light_cut{
    .blade = {.width = 10'000, .sweep = 0},
    .along = 20'000,
    .distance = 0,
    .angle = 15,
    .pressure = 18,
};

Blank cylinder(std::size_t length, std::int64_t radius, std::int64_t breaking_thickness = 10'000) {
  Ring ring;
  std::ranges::fill(ring.radii.data, radius);
  return {.rings = std::vector(length, ring), .breaking_thickness = breaking_thickness};
}

bool same_shape(std::span<const Ring> a, std::span<const Ring> b) {
  return std::ranges::equal(a, b, [](const Ring &x, const Ring &y) {
    return std::ranges::equal(x.radii.data, y.radii.data);
  });
}

bool is_refused(auto call, std::string_view reason = "") {
  try {
    call();
  } catch (const std::invalid_argument &error) {
    return std::string_view(error.what()).find(reason) != std::string_view::npos;
  }
  return false;
}

// Whether every ring has these radii at sectors 0, 9 and 18.
bool is_oval(std::span<const Ring> rings, std::array<std::int64_t, 3> radii) {
  return !rings.empty() && std::ranges::all_of(rings, [&](const Ring &ring) {
    return radii == std::array{ring.radii.data[0], ring.radii.data[9], ring.radii.data[18]};
  });
}

ToolWear wear_of(const Lathe &lathe) {
  ToolWear wear;
  for (int tool = 1; tool <= tool_count; ++tool) wear[tool - 1] = lathe.wear(tool);
  return wear;
}

std::vector<Finish> finish_of(const Lathe &lathe) {
  std::vector<Finish> spots;
  for (std::size_t ring = 0; ring < lathe.shape().size(); ++ring) {
    for (int sector = 0; sector < sectors; ++sector) spots.push_back(lathe.finish(ring, sector));
  }
  return spots;
}

// ---- Turning ----

void a_chisel_is_clear_then_rubs_then_cuts() {
  Lathe lathe(cylinder(40, 25'000));
  Chisel chisel = light_cut;
  chisel.distance = 25'000;
  const Report clear = lathe.step(400, chisel);
  CHECK(clear.activity == Activity::clear && clear.resistance == 0);

  chisel.distance = 0;
  chisel.angle = 0;
  const Report rub = lathe.step(400, chisel);
  CHECK(rub.activity == Activity::rubbing && std::abs(rub.resistance - 5.4) < 1e-6);

  const Report cut = lathe.step(400, light_cut);
  CHECK(cut.activity == Activity::cutting && std::abs(cut.resistance - 43.81) < 0.01);
}

void the_pose_follows_the_reported_turns_on_the_callers_rig() {
  Rig rig = lathe_Rig_typical();
  rig.stroke = 0.2;
  Blank blank = cylinder(40, 25'000);
  blank.cord_ring = 39;
  std::ranges::fill(blank.rings[39].radii.data, 20'000);
  Lathe lathe(blank, rig);

  std::int64_t turned = 0;
  for (int step = 0; step < 500; ++step) {
    turned += lathe.step(400, light_cut).turn;
    CHECK(lathe.pose().angle == turned % lathe_full_turn);
  }

  // 200 mm of cord around a radius of 20 mm is 10 radians.
  CHECK(turned / 1000 == 572'957 && lathe.pose().pedal == 1 && lathe.pose().spring_pull == 70);
}

void the_callers_timber_is_used() {
  const auto first_step = [](Timber timber) {
    Blank blank = cylinder(400, 25'000);
    blank.timber = timber;
    Chisel chisel = light_cut;
    chisel.distance = 24'900;
    return Lathe(blank).step(400, chisel);
  };

  const Report ash = first_step({.density = 850, .hardness = 12});
  const Report harder = first_step({.density = 850, .hardness = 24});
  CHECK(std::abs(harder.resistance - 2 * ash.resistance) < 1e-6 && ash.resistance > 0);
  CHECK(first_step({.density = 1200, .hardness = 12}).turn < ash.turn);
}

void a_jab_gouges_and_then_stalls() {
  Lathe lathe(cylinder(40, 25'000));
  for (int step = 0; step < 100; ++step) lathe.step(400, light_cut);

  Chisel jab = light_cut;
  jab.pressure = 120;
  // The jab lands early in a sector, which comes off in the next step.
  const Report entry = lathe.step(400, jab), gouge = lathe.step(400, jab);
  CHECK(entry.activity == Activity::cutting && entry.shavings.empty());
  CHECK(gouge.activity == Activity::gouging && gouge.shavings.size() == 10);
  for (const Shaving &scar : gouge.shavings) CHECK(scar.outer - scar.inner == 4'000);
  for (int step = 0; step < 100; ++step) lathe.step(400, jab);

  const Report stall = lathe.step(400, jab);
  CHECK(stall.activity == Activity::stalled);
  CHECK(std::abs(stall.resistance - (200 - lathe.pose().spring_pull)) < 5);
}

void the_shavings_alone_rebuild_the_shape_until_the_leg_snaps() {
  Blank blank = cylinder(40, 25'000);
  Lathe lathe(blank);
  for (int step = 0; !lathe.snapped_at(); ++step) {
    CHECK(step < 60'000);
    const Report report = lathe.step(step % 1000 < 450 ? 400 : 0, light_cut);
    CHECK(report.turn > 0 || report.shavings.empty());
    for (const Shaving &shaving : report.shavings) {
      std::int64_t &radius = blank.rings.at(shaving.ring).radii.data[shaving.sector];
      CHECK(radius == shaving.outer && shaving.inner < shaving.outer);
      radius = shaving.inner;
    }
  }

  const Report after = lathe.step(400, light_cut);
  CHECK(after.activity == Activity::snapped && after.turn == 0 && after.shavings.empty());
  CHECK(lathe.snapped_at() == 15 && same_shape(lathe.shape(), blank.rings));
}

// Ten meters of wood under the widest blade, driven as hard as the ranges allow.
void the_extremes_run(std::int64_t radius, int tool) {
  Blank blank = cylinder(10'000, radius, 1'000);
  blank.timber = {.density = 1, .hardness = 1};
  Lathe lathe(blank, {.stroke = 10, .leverage = 10, .spring_preload = 10'000, .spring_rate = 0,
                      .moving_mass = 0.1, .damping = 0});
  const Chisel chisel{.blade = {.width = 200'000, .sweep = 0}, .along = 5'000'000,
                      .distance = 500, .angle = 45, .pressure = 0.05, .tool = tool};

  std::size_t shavings = 0;
  for (int step = 0; step < 1000; ++step) {
    shavings += lathe.step(step % 200 < 50 ? 10'000 : 0, chisel).shavings.size();
  }
  CHECK(shavings > 0 && !lathe.snapped_at() && lathe.dried().size() == 10'000);
  CHECK((lathe.wear(1) > 0) == (tool == 1) && lathe.finish(5'000, 0) != Finish::uncut);
}

// ---- Tools, wear and the finish ----

void tools_are_mounted_with_their_wear_and_honed() {
  const Blank blank = cylinder(5, 20'000);
  CHECK(wear_of(Lathe(blank)) == ToolWear{});

  Lathe lathe(blank, lathe_Rig_typical(), {blunt, 2, 3, 4, 5, 6, 7, 8});
  lathe.hone(1, 11);
  lathe.hone(8, 1);
  CHECK(wear_of(lathe) == ToolWear{450'000'000, 2, 3, 4, 5, 6, 7, 0} && lathe.wear(0) == 0);
}

void the_chisel_names_its_tool_or_else_is_tool_zero() {
  const auto bite = [](const Chisel &chisel) {
    Lathe lathe(cylinder(40, 25'000), lathe_Rig_typical(), {0, 0, blunt, 0, 0, 0, 0, 0});
    for (int step = 0; step < 50; ++step) lathe.step(400, chisel);
    return 25'000 - lathe.shape()[20].radii.data[0];
  };

  Chisel chisel;
  CHECK(chisel.tool == 0 && bite(light_cut) == 300);
  chisel = light_cut;
  chisel.tool = 3;
  CHECK(bite(chisel) == 75);
}

void the_reports_add_up_to_the_wear() {
  Lathe lathe(cylinder(40, 25'000));
  Chisel chisel = light_cut;
  chisel.tool = 8;
  std::int64_t reported = 0;
  for (int step = 0; step < 1000; ++step) reported += lathe.step(step < 500 ? 400 : 0, chisel).wear;
  CHECK(reported > 0 && wear_of(lathe) == ToolWear{0, 0, 0, 0, 0, 0, 0, reported});
}

void each_spot_has_its_own_finish() {
  // The first shavings take the edge past half blunt.
  Lathe lathe(cylinder(40, 25'000), lathe_Rig_typical(), {blunt / 2 - 1, 0, 0, 0, 0, 0, 0, 0});
  Chisel chisel = light_cut;
  chisel.tool = 1;
  for (int step = 0; step < 50; ++step) lathe.step(400, chisel);
  CHECK(lathe.finish(15, 0) == Finish::clean && lathe.finish(24, 1) == Finish::torn);
  CHECK(lathe.finish(14, 0) == Finish::uncut && lathe.finish(39, 71) == Finish::uncut);

  CHECK(is_refused([&] { lathe.finish(40, 0); }) && is_refused([&] { lathe.finish(-1, 0); }));
  CHECK(is_refused([&] { lathe.finish(0, 72); }) && is_refused([&] { lathe.finish(0, -1); }));
}

// ---- Previews ----

void the_preview_is_oval_and_leaves_the_leg_green() {
  const Blank blank = cylinder(3, 20'000);
  const Lathe lathe(blank);
  const std::vector<Ring> dry = lathe.dried();
  CHECK(dry.size() == 3 && dry[2].radii.data[0] == 19'300 && dry[2].radii.data[18] == 18'700);

  const Ring other = lathe.dried({.radial = 0.05, .tangential = 0.1, .bark_sector = 7})[0];
  CHECK(other.radii.data[7] == 19'000 && other.radii.data[25] == 18'000);
  CHECK(same_shape(lathe.shape(), blank.rings));
}

void readings_belong_to_one_preview_and_default_to_30_and_10() {
  const Blank blank = cylinder(400, 25'000);
  const Lathe lathe(blank);
  const Drying ash = lathe_Drying_ash();
  CHECK(is_oval(lathe.dried(ash, {.turned = 24.5, .later = 12.5}), {24'475, 24'247, 24'025}));
  CHECK(is_oval(lathe.dried(), {24'125, 23'741, 23'375}));
  CHECK(same_shape(lathe.dried(ash, {.turned = 30, .later = 10}), lathe.dried()));
  CHECK(is_oval(lathe.dried(ash, {.later = 6}), {23'950, 23'487, 23'050}));
  CHECK(same_shape(lathe.dried(ash, {.turned = 0, .later = 200}), blank.rings));

  const Drying most{.radial = 0.5, .tangential = 0.4, .bark_sector = 0};
  CHECK(is_oval(lathe.dried(most, {.turned = 200, .later = 0}), {6'250, 7'495, 10'000}));
}

// ---- Bad numbers, through the wrapper ----

void bad_blanks_and_rigs_are_refused() {
  CHECK(is_refused([] { Lathe{cylinder(0, 20'000)}; }, "no rings"));
  CHECK(is_refused([] { Lathe{cylinder(5, 4'999)}; }, "ring 0 is below"));
  CHECK(is_refused([] { Lathe{cylinder(5, -1)}; }));
  CHECK(is_refused([] { Lathe{cylinder(5, lathe_max_radius + 1)}; }));
  CHECK(is_refused([] { Lathe{cylinder(5, 20'000), Rig{}}; }));

  Blank blank = cylinder(5, 20'000);
  blank.cord_ring = 5;
  CHECK(is_refused([&] { Lathe{blank}; }, "cord"));
}

void bad_controls_are_refused_and_the_leg_is_kept() {
  const Blank blank = cylinder(40, 25'000);
  Lathe lathe(blank);
  for (const double bad : {-91.0, 10'001.0, std::nan(""), HUGE_VAL}) {
    CHECK(is_refused([&] { lathe.step(bad, light_cut); }));
    CHECK(is_refused([&] { lathe.dried({.radial = bad, .tangential = 0, .bark_sector = 0}); }));
    for (double Chisel::*field : {&Chisel::angle, &Chisel::pressure}) {
      Chisel chisel = light_cut;
      chisel.*field = bad;
      CHECK(is_refused([&] { lathe.step(400, chisel); }));
    }
  }

  CHECK(is_refused([&] { lathe.step(400, Chisel{}); }));
  CHECK(same_shape(lathe.shape(), blank.rings));
  CHECK(lathe.step(400, light_cut).activity == Activity::cutting);
}

void bad_tools_wear_and_passes_are_refused_and_change_nothing() {
  const Blank blank = cylinder(40, 25'000);
  for (int at = 0; at < tool_count; ++at) {
    for (const std::int64_t bad : {-1, 1'000'000'001}) {
      ToolWear wear{};
      wear[at] = bad;
      CHECK(is_refused([&] { Lathe{blank, lathe_Rig_typical(), wear}; }));
    }
  }

  Lathe lathe(blank, lathe_Rig_typical(), {600'000'000, 2, 3, 4, 5, 6, 7, 8});
  Chisel chisel = light_cut;
  chisel.tool = 1;
  for (int step = 0; step < 50; ++step) lathe.step(400, chisel);
  const ToolWear wear = wear_of(lathe);
  const std::vector<Finish> finish = finish_of(lathe);
  const std::vector<Ring> shape(lathe.shape().begin(), lathe.shape().end());
  CHECK(lathe.finish(20, 0) == Finish::torn);

  for (const std::int64_t tool : {-1LL, 9LL, (1LL << 32) + 1}) {
    chisel.tool = tool;
    CHECK(is_refused([&] { lathe.step(400, chisel); }));
    CHECK(is_refused([&] { lathe.wear(tool); }));
    CHECK(is_refused([&] { lathe.hone(tool, 1); }));
  }

  for (const int passes : {-1, 101}) {
    for (const int tool : {0, 1}) CHECK(is_refused([&] { lathe.hone(tool, passes); }));
  }

  CHECK(wear_of(lathe) == wear && finish_of(lathe) == finish && same_shape(lathe.shape(), shape));
  CHECK(lathe.step(400, light_cut).activity == Activity::cutting);
}

void bad_readings_are_refused_and_the_leg_is_kept() {
  const Blank blank = cylinder(400, 25'000);
  Lathe lathe(blank);
  const Drying ash = lathe_Drying_ash();
  for (const double bad : {-0.1, 200.1, HUGE_VAL, -HUGE_VAL, std::nan("")}) {
    CHECK(is_refused([&] { lathe.dried(ash, {.turned = bad, .later = 18}); }));
    CHECK(is_refused([&] { lathe.dried(ash, {.turned = 60, .later = bad}); }));
    CHECK(is_oval(lathe.dried(ash, {.turned = 60, .later = 18}), {24'475, 24'247, 24'025}));
  }

  // A shrinkage over 0.5 is refused, even if the readings would scale it down.
  const Drying too_much{.radial = 0.51, .tangential = 0, .bark_sector = 0};
  CHECK(is_refused([&] { lathe.dried(too_much, {.turned = 20, .later = 10}); }));

  CHECK(same_shape(lathe.shape(), blank.rings));
  CHECK(lathe.step(400, light_cut).activity == Activity::cutting);
}

// ---- Bad numbers, through lathe.h ----

lathe_Lathe mount_on(lathe_Heap &heap) {
  const Blank wood = cylinder(40, 25'000);
  const lathe_Blank blank{{wood.rings.data(), wood.rings.size()}, wood.timber, 10'000, 0};
  const Rig rig = lathe_Rig_typical();
  lathe_LatheOrBadBlank mounted;
  CHECK(lathe_try_Lathe_new(&heap, &blank, &rig, &mounted) == lathe_RETURNED);
  CHECK(mounted.kind == lathe_LatheOrBadBlank_ok);
  return mounted.ok;
}

// Whether a lathe has gone with its heap. If it hasn't, it must still show a pose and a preview.
bool is_lost(lathe_Heap &heap, const lathe_Lathe &lathe) {
  const Drying ash = lathe_Drying_ash();
  Pose pose;
  lathe_RingList dry;
  const lathe_TryStatus status = lathe_try_Lathe_pose(&heap, &lathe, &pose);
  CHECK(lathe_try_Lathe_dried(&heap, &lathe, &ash, &dry) == status);
  if (status == lathe_HEAP_LOST) return true;

  CHECK(status == lathe_RETURNED && is_oval({dry.data, dry.size}, {24'125, 23'741, 23'375}));
  return false;
}

// Makes a call on a fresh lathe, and checks that it ends as its check foretold.
bool is_accepted(lathe_TryStatus foretold, auto call) {
  lathe_Heap heap{};
  lathe_Lathe lathe = mount_on(heap);
  CHECK(call(&heap, &lathe) == foretold);
  if (foretold != lathe_RETURNED) {
    CHECK(foretold == lathe_PANICKED && is_lost(heap, lathe));
    return false;
  }

  CHECK(lathe_TRY(&heap, lathe_drop_Lathe(&lathe)) == lathe_RETURNED);
  return true;
}

bool can_step(double pedal_force, const Chisel &chisel) {
  const auto step = [&](lathe_Heap *heap, lathe_Lathe *lathe) {
    lathe_Report report;
    const lathe_TryStatus status = lathe_try_Lathe_step(heap, lathe, pedal_force, &chisel, &report);
    if (status != lathe_RETURNED) return status;
    CHECK(lathe_TRY(heap, lathe_drop_Report(&report)) == lathe_RETURNED);
    return lathe_RETURNED;
  };
  return is_accepted(lathe_try_check_controls(nullptr, pedal_force, &chisel), step);
}

void check_controls_refuses_just_what_would_lose_the_lathe() {
  const auto accepts = [](auto field, auto value) {
    Chisel chisel = light_cut;
    chisel.*field = value;
    return can_step(400, chisel);
  };

  for (const double x : {-90.01, -90.0, -0.01, 0.0, 90.0, 90.01, 1e4, 10'000.01, std::nan("")}) {
    CHECK(can_step(x, light_cut) == (0 <= x && x <= 10'000));
    CHECK(accepts(&Chisel::pressure, x) == (0 <= x && x <= 10'000));
    CHECK(accepts(&Chisel::angle, x) == (-90 <= x && x <= 90));
  }

  for (const int n : {INT32_MIN, -1, 0, 999, 1000, 200'000, 200'001, 1'000'000, 1'000'001}) {
    CHECK(accepts(&Chisel::along, n));
    CHECK(accepts(&Chisel::distance, n) == (0 <= n && n <= 1'000'000));
    CHECK(accepts(&Chisel::blade, Blade{n, 0}) == (1000 <= n && n <= 200'000));
    CHECK(accepts(&Chisel::blade, Blade{10'000, n}) == (0 <= n && n <= 200'000));
  }

  for (const int n : {-1, 0, 1, 8, 9}) CHECK(accepts(&Chisel::tool, n) == (0 <= n && n <= 8));
}

bool can_hone(int tool, int passes) {
  const auto hone = [&](lathe_Heap *heap, lathe_Lathe *lathe) {
    return lathe_try_Lathe_hone(heap, lathe, tool, passes);
  };
  return is_accepted(lathe_try_check_honing(nullptr, tool, passes), hone);
}

void check_honing_refuses_just_what_would_lose_the_lathe() {
  for (const int n : {-1, 0, 8, 9, 100, 101}) {
    CHECK(can_hone(n, 1) == (0 <= n && n <= 8));
    CHECK(can_hone(1, n) == (0 <= n && n <= 100));
  }
}

void a_refused_preview_loses_the_lathe_only_if_they_share_a_heap() {
  const auto try_on_each_heap = [](auto bad_preview) {
    lathe_Heap heap{};
    const lathe_Lathe lathe = mount_on(heap);
    lathe_RingList dry;
    CHECK(bad_preview(nullptr, &lathe, &dry) == lathe_PANICKED && !is_lost(heap, lathe));
    CHECK(bad_preview(&heap, &lathe, &dry) == lathe_PANICKED && is_lost(heap, lathe));
  };

  try_on_each_heap([](lathe_Heap *heap, const lathe_Lathe *lathe, lathe_RingList *dry) {
    const Drying bad{.radial = std::nan(""), .tangential = 0, .bark_sector = 0};
    return lathe_try_Lathe_dried(heap, lathe, &bad, dry);
  });
  try_on_each_heap([](lathe_Heap *heap, const lathe_Lathe *lathe, lathe_RingList *dry) {
    const Drying ash = lathe_Drying_ash();
    const lathe_Readings bad{.turned = 60, .later = std::nan("")};
    return lathe_try_Lathe_dried_between(heap, lathe, &ash, &bad, dry);
  });
}

// ---- Older programs ----

// As it was written before tools could wear. Only -Wextra minds that it names no tool.
#pragma GCC diagnostic push
#pragma GCC diagnostic ignored "-Wmissing-field-initializers"
constexpr lathe_Chisel plain_cut{
    .blade = {20'000, 0}, .along = 200'000, .distance = 24'500, .angle = 15, .pressure = 40};
#pragma GCC diagnostic pop

void the_wrapper_takes_a_plain_chisel_and_checks_it() {
  const Blank blank = cylinder(400, 25'000);
  Lathe lathe(blank);
  lathe_Chisel bad_angle = plain_cut, bad_tool = plain_cut;
  bad_angle.angle = std::nan("");
  bad_tool.tool = 9;
  CHECK(is_refused([&] { lathe.step(400, bad_angle); }));
  CHECK(is_refused([&] { lathe.step(400, bad_tool); }));
  CHECK(is_refused([&] { lathe.step(-1, plain_cut); }));
  CHECK(same_shape(lathe.shape(), blank.rings) && lathe.pose().pedal == 0);
  CHECK(std::abs(lathe.step(400, plain_cut).resistance - 97.3) < 0.05);
}

// Most of the test is that this builds, with no warning and no ambiguous call.
template <class AnyChisel>
void every_way_to_pass_a_chisel_cuts_alike(AnyChisel chisel) {
  struct Derived : AnyChisel {};
  struct Hand {
    AnyChisel held;
    operator AnyChisel() const { return held; }
  };

  const auto cuts = [](auto step) {
    Lathe lathe(cylinder(400, 25'000));
    for (int ms = 0; ms < 500; ++ms) step(lathe);
    return lathe.shape()[200].radii.data[0] == 24'500 && wear_of(lathe) == ToolWear{};
  };

  Report (Lathe::*const member)(double, const AnyChisel &) = &Lathe::step;
  CHECK(cuts([&](Lathe &lathe) { (lathe.*member)(400, chisel); }));
  CHECK(cuts([&](Lathe &lathe) { lathe.step(400, chisel); }));
  CHECK(cuts([&](Lathe &lathe) { lathe.step(400, AnyChisel(chisel)); }));
  CHECK(cuts([&](Lathe &lathe) { lathe.step(400, {chisel}); }));
  CHECK(cuts([&](Lathe &lathe) { lathe.step(400, std::cref(chisel)); }));
  CHECK(cuts([&](Lathe &lathe) { lathe.step(400, Derived{chisel}); }));
  CHECK(cuts([&](Lathe &lathe) { lathe.step(400, Hand{chisel}); }));
  CHECK(cuts([](Lathe &lathe) { lathe.step(400, {{20'000, 0}, 200'000, 24'500, 15, 40}); }));
  CHECK(cuts([](Lathe &lathe) {
    lathe.step(400, {.blade = {20'000, 0}, .along = 200'000, .distance = 24'500, .angle = 15,
                     .pressure = 40});
  }));
}

}  // namespace

int main() {
  a_chisel_is_clear_then_rubs_then_cuts();
  the_pose_follows_the_reported_turns_on_the_callers_rig();
  the_callers_timber_is_used();
  a_jab_gouges_and_then_stalls();
  the_shavings_alone_rebuild_the_shape_until_the_leg_snaps();
  for (const int tool : {0, 1}) {
    the_extremes_run(600, tool);
    the_extremes_run(lathe_max_radius, tool);
  }

  tools_are_mounted_with_their_wear_and_honed();
  the_chisel_names_its_tool_or_else_is_tool_zero();
  the_reports_add_up_to_the_wear();
  each_spot_has_its_own_finish();

  the_preview_is_oval_and_leaves_the_leg_green();
  readings_belong_to_one_preview_and_default_to_30_and_10();

  bad_blanks_and_rigs_are_refused();
  bad_controls_are_refused_and_the_leg_is_kept();
  bad_tools_wear_and_passes_are_refused_and_change_nothing();
  bad_readings_are_refused_and_the_leg_is_kept();

  check_controls_refuses_just_what_would_lose_the_lathe();
  check_honing_refuses_just_what_would_lose_the_lathe();
  a_refused_preview_loses_the_lathe_only_if_they_share_a_heap();

  the_wrapper_takes_a_plain_chisel_and_checks_it();
  every_way_to_pass_a_chisel_cuts_alike(plain_cut);
  every_way_to_pass_a_chisel_cuts_alike(Chisel{{20'000, 0}, 200'000, 24'500, 15, 40});

  std::puts("The C++ tests passed.");
}
