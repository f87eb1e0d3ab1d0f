// Recuts films that have a long loop or still, and fails if one takes a second or 200 MB.
// Usage: long_loops [PASSES]
#include <sys/resource.h>

#include <algorithm>
#include <cstdlib>
#include <ctime>
#include <iostream>

#include "recut.hpp"

namespace {

using namespace recut;

Cut shot(const std::string &source, Frame length = 100) { return {{source, 0, length}}; }

Cut join(std::initializer_list<Cut> parts) {
  Cut cut;
  for (const Cut &part : parts) cut.insert(cut.end(), part.begin(), part.end());
  return cut;
}

Cut loop(const Cut &pass, int passes) {
  Cut cut;
  for (int i = 0; i < passes; ++i) cut.insert(cut.end(), pass.begin(), pass.end());
  return cut;
}

long peak_megabytes() {
  rusage usage;
  getrusage(RUSAGE_SELF, &usage);
#ifdef __APPLE__
  return usage.ru_maxrss >> 20;
#else
  return usage.ru_maxrss >> 10;
#endif
}

double slowest = 0;

// This counts the processor's time, so that a busy machine doesn't fail it.
void try_recut(const std::string &name, const Cut &old_cut, const Cut &new_cut) {
  const std::clock_t started = std::clock();
  compare(old_cut, new_cut);
  const double seconds = static_cast<double>(std::clock() - started) / CLOCKS_PER_SEC;

  slowest = std::max(slowest, seconds);
  if (seconds < 1 && peak_megabytes() < 200) return;
  std::cerr << name << " took " << seconds << " s and " << peak_megabytes() << " MB\n";
  std::exit(1);
}

const Cut p = shot("P"), q = shot("Q"), r = shot("R"), u = shot("U");

void try_moves(int passes) {
  const Cut two_frames = loop(shot("F", 2), passes), scene = shot("Q", 20000);
  try_recut("moving a loop", join({p, two_frames, scene, r}), join({p, scene, two_frames, r}));

  const Cut still = loop(shot("F", 1), passes);
  try_recut("moving a still", join({p, still, q, r, still, u}), join({p, q, r, still, u, still}));
}

// Each way to lay out a loop, in each of its forms, is recut into each of the others.
void try_all_recuts(int passes) {
  Cut sequence;
  for (int i = 0; i < 50; ++i) sequence.push_back({"S" + std::to_string(i), 0, 4});
  const std::vector<std::vector<Cut>> families = {
      {loop(shot("F", 1), passes), loop(shot("F", 1), passes / 2)},
      {loop(shot("F", 8), passes), loop({{"F", 1, 7}}, passes), loop({{"F", 6, 14}}, passes),
       loop({{"F", 0, 4}, {"X", 0, 1}, {"F", 4, 8}}, passes / 3)},
      {loop(sequence, passes / 50), loop({sequence[0], sequence[1]}, passes / 2)},
  };

  for (std::size_t family = 0; family < families.size(); ++family) {
    std::vector<Cut> cuts;
    for (const Cut &form : families[family]) {
      const Cut head(form.begin(), form.begin() + form.size() / 3);
      const Cut tail(form.begin() + form.size() / 3, form.end());
      cuts.push_back(join({p, form, q, r}));
      cuts.push_back(join({shot("P", 90), q, shot("Y"), form, shot("Z"), r}));
      cuts.push_back(join({tail, r, p, head, q}));
    }

    for (std::size_t from = 0; from < cuts.size(); ++from) {
      for (std::size_t to = 0; to < cuts.size(); ++to) {
        try_recut("family " + std::to_string(family) + ", cut " + std::to_string(from) + " to " +
                      std::to_string(to),
                  cuts[from], cuts[to]);
      }
    }
  }
}

}  // namespace

int main(int argc, char **argv) {
  const int passes = argc > 1 ? std::stoi(argv[1]) : 6000;
  try_all_recuts(passes);
  try_moves(passes);
  std::cout << "long loops: at most " << slowest << " s and " << peak_megabytes() << " MB\n";
}
