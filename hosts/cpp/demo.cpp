// A stand-in for the teaching program. A careful learner turns a chair leg from a hewn blank, and
// then a careless one spoils it. Last comes the lesson on lifting the chisel, and on honing.
#include <algorithm>
#include <cmath>
#include <cstdio>
#include <map>
#include <numbers>

#include "pole_lathe.hpp"

using namespace pole_lathe;
using std::numbers::pi;

namespace {

constexpr int mm = 1000;
constexpr int length = 440;
constexpr Blade roughing_gouge{.width = 24 * mm, .sweep = 1 * mm};
constexpr Blade spindle_gouge{.width = 8 * mm, .sweep = 2 * mm};

// An eight-sided billet that's mounted a little off center.
Blank hewn_blank() {
  Blank blank{.rings = std::vector<Ring>(length), .breaking_thickness = 10 * mm, .cord_ring = 170};
  for (int ring = 0; ring < length; ++ring) {
    for (int sector = 0; sector < sectors; ++sector) {
      const double angle = 2 * pi * sector / sectors;
      const double octagon = 27 / std::cos(std::remainder(angle, pi / 4));
      const double radius = octagon + 1.5 * std::cos(angle + ring / 200.0);
      blank.rings[ring].radii.data[sector] = std::lround(radius * mm);
    }
  }
  return blank;
}

// The radius of a Windsor leg: a tenon, a bead, a vase, a second bead and a taper to the foot.
std::int64_t pattern(int ring) {
  static const std::map<int, double> radii{
      {0, 9},    {40, 9},   {62, 13},  {80, 21},  {100, 10},
      {180, 24}, {225, 11}, {243, 22}, {260, 13}, {280, 21}, {length, 11},
  };
  const auto next = radii.upper_bound(ring), last = std::prev(next);
  const double part = double(ring - last->first) / (next->first - last->first);
  return std::lround(mm * std::lerp(last->second, next->second, (1 - std::cos(pi * part)) / 2));
}

struct Tally {
  int strokes = 0;
  std::int64_t cells = 0;
  double peak_resistance = 0;
  std::map<Activity, int> steps;
};

// Treads the pedal and lets it up. The chisel goes in after `delay` ms, and lifts at `lift_at` ms,
// which should be as the return begins.
void stroke(Lathe &lathe, Tally &tally, const Chisel &chisel, int delay = 0,
            int lift_at = steps_per_second / 2) {
  Chisel lifted = chisel;
  lifted.distance = lathe_max_radius;
  for (int step = 0; step < steps_per_second; ++step) {
    const bool is_treading = step < steps_per_second / 2;
    const Report report =
        lathe.step(is_treading ? 450 : 0, delay <= step && step < lift_at ? chisel : lifted);
    for (const Shaving &shaving : report.shavings) tally.cells += shaving.outer - shaving.inner;
    tally.peak_resistance = std::max(tally.peak_resistance, report.resistance);
    ++tally.steps[report.activity];
  }
  ++tally.strokes;
}

// Works at one place until no more shavings come.
void turn_down(Lathe &lathe, Tally &tally, const Chisel &chisel) {
  for (std::int64_t before = -1; tally.cells != before;) {
    before = tally.cells;
    stroke(lathe, tally, chisel);
  }
}

// Draws the leg from the side. Each half of a character is 4 mm square.
void draw(std::span<const Ring> rings) {
  for (int y = 32 * mm; y > -32 * mm; y -= 8 * mm) {
    std::string line;
    for (std::size_t at = 0; at < rings.size(); at += 4) {
      const auto &radii = rings[at].radii.data;
      const auto is_wood = [&](int up) { return -radii[sectors / 2] < up && up < radii[0]; };
      const bool top = is_wood(y - 2 * mm), bottom = is_wood(y - 6 * mm);
      line += top ? (bottom ? "█" : "▀") : (bottom ? "▄" : " ");
    }
    line.erase(line.find_last_not_of(' ') + 1);
    std::puts(line.c_str());
  }
}

// Runs one stage of the lesson, and says how it went.
void stage(const char *title, auto work) {
  Tally tally;
  work(tally);
  std::printf("%s: %d strokes, %lld cells, up to %.0f N, gouging %d ms, stalled %d ms\n", title,
              tally.strokes, static_cast<long long>(tally.cells), tally.peak_resistance,
              tally.steps[Activity::gouging], tally.steps[Activity::stalled]);
}

void show_edge_and_finish(const Lathe &lathe, int tool) {
  std::map<Finish, int> spots;
  for (int ring = 0; ring < length; ++ring) {
    for (int sector = 0; sector < sectors; ++sector) ++spots[lathe.finish(ring, sector)];
  }
  std::printf("  Tool %d has %lld points of wear. %d spots are clean, and %d torn.\n", tool,
              static_cast<long long>(lathe.wear(tool)), spots[Finish::clean], spots[Finish::torn]);
}

// Two learners do the same work with good and bad timing, and the second has to put theirs right.
void teach_timing() {
  Ring round;
  std::ranges::fill(round.radii.data, 25 * mm);
  const Blank blank{.rings = std::vector(length, round), .breaking_thickness = 10 * mm};
  Chisel chisel{.blade = {.width = 20 * mm, .sweep = 0}, .along = 0, .distance = 20 * mm,
                .angle = 15, .pressure = 40, .tool = 1};

  const auto along_the_leg = [&](const char *title, Lathe &lathe, auto work) {
    stage(title, [&](Tally &tally) {
      for (chisel.along = 10 * mm; chisel.along < length * mm; chisel.along += 20 * mm) work(tally);
    });
    show_edge_and_finish(lathe, chisel.tool);
  };

  Lathe careful(blank), careless(blank);
  along_the_leg("Lifting for each return", careful, [&](Tally &tally) {
    for (int count = 0; count < 5; ++count) stroke(careful, tally, chisel);
  });
  along_the_leg("Leaving the chisel on", careless, [&](Tally &tally) {
    for (int count = 0; count < 5; ++count) stroke(careless, tally, chisel, 0, steps_per_second);
  });

  std::puts("Honing with 20 passes");
  careless.hone(chisel.tool, 20);
  show_edge_and_finish(careless, chisel.tool);

  chisel.distance = 21 * mm;
  along_the_leg("A finishing cut", careless,
                [&](Tally &tally) { turn_down(careless, tally, chisel); });
}

}  // namespace

int main() {
  Lathe lathe(hewn_blank());
  std::puts("The blank");
  draw(lathe.shape());

  stage("Roughing", [&](Tally &tally) {
    for (int ring = 0; ring <= length; ring += 10) {
      turn_down(lathe, tally, {.blade = roughing_gouge, .along = ring * mm, .distance = 25 * mm,
                               .angle = 15, .pressure = 60});
    }
  });

  Chisel chisel{.blade = spindle_gouge, .along = 0, .distance = 0, .angle = 15, .pressure = 30};
  stage("Shaping", [&](Tally &tally) {
    for (int ring = 0; ring < length; ring += 2) {
      chisel.along = ring * mm;
      chisel.distance = pattern(ring);
      turn_down(lathe, tally, chisel);
    }
  });
  draw(lathe.shape());

  const auto width = [](const Ring &ring, int sector) {
    return double(ring.radii.data[sector] + ring.radii.data[sector + sectors / 2]) / mm;
  };
  const Ring green = lathe.shape()[180], dry = lathe.dried()[180];
  std::printf("The vase is %.1f by %.1f mm, and will dry to %.1f by %.1f mm.\n\n", width(green, 0),
              width(green, sectors / 4), width(dry, 0), width(dry, sectors / 4));

  stage("Jabbing late, at a steep angle", [&](Tally &tally) {
    for (const int ring : {170, 300}) {
      stroke(lathe, tally, {.blade = roughing_gouge, .along = ring * mm, .distance = 0,
                            .angle = 45, .pressure = 100}, 100);
    }
  });

  stage("Lingering at the neck", [&](Tally &tally) {
    chisel.along = 104 * mm;
    chisel.distance = 0;
    turn_down(lathe, tally, chisel);
  });
  if (const auto ring = lathe.snapped_at()) std::printf("The leg snapped at %d mm.\n", int(*ring));

  std::puts("");
  teach_timing();
}
