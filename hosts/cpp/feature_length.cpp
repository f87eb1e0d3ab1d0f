// Recuts whole films, times the library, and checks its answers a frame at a time.
// Usage: feature_length [SHOTS]
#include <algorithm>
#include <chrono>
#include <cstdlib>
#include <iostream>
#include <numeric>
#include <random>

#include "recut.hpp"

namespace {

using namespace recut;

std::mt19937_64 generator(1);

Frame below(std::size_t limit) { return static_cast<Frame>(generator() % limit); }

// Each scene cuts between three takes, and ends on the same stock shot.
Cut make_film(int shots) {
  Cut film;
  for (int shot = 0; shot < shots; ++shot) {
    const int scene = shot / 20, in_scene = shot % 20;
    const std::string take = "scene " + std::to_string(scene) + " take " + std::to_string(shot % 3);
    const Frame start = 100 * (in_scene + 1);
    film.push_back(in_scene == 19 ? Clip{"skyline", 50 + below(20), 100 + below(20)}
                                  : Clip{take, start, start + 30 + below(70)});
  }
  return film;
}

Cut recut_heavily(const Cut &film) {
  Cut cut;
  for (Clip clip : film) {
    const Clip pickup{"pickup " + std::to_string(cut.size()), 0, 1 + below(100)};
    switch (below(12)) {
      case 0: continue;
      case 1: clip = pickup; break;
      case 2: clip.start += below(41) - 20; break;
      case 3: clip.end += below(41) - 20; break;
      case 4:
        cut.insert(cut.end(), {{clip.source, clip.start, clip.start + 10}, pickup});
        clip.start += 10 + below(10);
        break;
    }
    cut.push_back(clip);
  }

  for (std::size_t move = 0; move < film.size() / 100; ++move) {
    const auto first = cut.begin() + below(cut.size() - 20), last = first + 1 + below(20);
    std::rotate(first, last, last + below(cut.end() - last));
  }
  return cut;
}

using Picture = std::pair<std::string_view, Frame>;

std::vector<Picture> play(const Cut &cut) {
  std::vector<Picture> frames;
  for (const Clip &clip : cut) {
    for (Frame frame = clip.start; frame < clip.end; ++frame) frames.emplace_back(clip.source, frame);
  }
  return frames;
}

void check(bool holds, const char *rule) {
  if (!holds) throw std::logic_error(rule);
}

// Each sound is a few shots long, and every other one is kept whole.
std::vector<Sound> make_sounds(Frame length) {
  std::mt19937_64 draw(2);
  std::vector<Sound> sounds;
  for (int i = 0; i < 20000; ++i) {
    const Frame start = draw() % length, end = std::min<Frame>(start + 1 + draw() % 600, length);
    sounds.push_back({start, end});
    if (i % 2) sounds.back().sync_point = start + draw() % (end - start);
  }
  return sounds;
}

// `cues` has the answer for a cue on each frame of the old cut.
void check_sound(const Sound &sound, const CarriedSound &carried,
                 const std::vector<std::optional<Frame>> &cues, const std::vector<bool> &is_old) {
  std::vector<std::optional<Frame>> frames;
  for (const SoundPart &part : carried.parts) {
    if (const auto *lost = std::get_if<LostPart>(&part)) {
      frames.resize(frames.size() + (lost->end - lost->start));
      continue;
    }
    const auto &placed = std::get<PlacedPart>(part);
    for (Frame i = 0; i < placed.end - placed.start; ++i) frames.push_back(placed.new_at + i);
  }
  check(std::equal(frames.begin(), frames.end(), cues.begin() + sound.start,
                   cues.begin() + sound.end),
        "a sound's frames go where cues would");

  for (const Gap &gap : carried.gaps) {
    for (Frame at = gap.start; at < gap.end; ++at) check(!is_old.at(at), "a gap is added frames");
  }
  if (carried.whole) {
    check(cues[*sound.sync_point] == carried.whole->start + (*sound.sync_point - sound.start),
          "music is on its sync point");
  }
}

void try_sounds(const Cut &old_cut, const Cut &new_cut,
                const std::vector<std::optional<Frame>> &cues) {
  const std::vector<Sound> sounds = make_sounds(cues.size());

  const auto started = std::chrono::steady_clock::now();
  const SoundSheet sheet = carry_sounds(old_cut, new_cut, sounds);
  const std::chrono::duration<double, std::milli> took = std::chrono::steady_clock::now() - started;

  std::vector<bool> is_old(play(new_cut).size());
  for (const std::optional<Frame> &cue : cues) {
    if (cue) is_old[*cue] = true;
  }
  for (std::size_t i = 0; i < sounds.size(); ++i) {
    check_sound(sounds[i], sheet.sounds.at(i), cues, is_old);
  }

  std::cout << "  " << sounds.size() << " sounds, " << took.count() << " ms" << std::endl;
}

// `cues` has every frame of the old cut, and `plain` is what `compare` gives for them.
void try_nudges(const Cut &old_cut, const Cut &new_cut, const std::vector<Frame> &cues,
                const Comparison &plain, Frame reach) {
  const auto started = std::chrono::steady_clock::now();
  const NudgedComparison result = nudge_cues(old_cut, new_cut, cues, reach);
  const std::chrono::duration<double, std::milli> took = std::chrono::steady_clock::now() - started;

  check(result.cues == plain.cues, "the same cues are flagged");
  const auto old_frames = play(old_cut);
  std::size_t nudged = 0;
  for (Frame cue : cues) {
    const std::optional<Nudge> &nudge = result.nudges.at(cue);
    if (!nudge) continue;
    const auto [source, number] = old_frames[cue];
    check(!plain.cues[cue] && std::abs(nudge->offset) <= reach, "a nudge is needed and in reach");
    check(plain.cues.at(cue + nudge->offset) == nudge->new_at, "a nudge is to a kept frame");
    check(old_frames[cue + nudge->offset] == Picture{source, number + nudge->offset},
          "a nudge stays on its cue's source");
    ++nudged;
  }

  std::cout << "  reach " << reach << ", " << nudged << " nudges, " << took.count() << " ms"
            << std::endl;
}

void try_recut(const char *name, const Cut &old_cut, const Cut &new_cut) {
  auto old_frames = play(old_cut), new_frames = play(new_cut);
  std::vector<Frame> cues(old_frames.size());
  std::iota(cues.begin(), cues.end(), 0);

  const auto started = std::chrono::steady_clock::now();
  const Comparison result = compare(old_cut, new_cut, cues);
  const std::chrono::duration<double, std::milli> took = std::chrono::steady_clock::now() - started;

  check(play(recut::apply(old_cut, result.changes)) == new_frames, "the list gives the new cut");
  std::size_t placed = 0;
  for (Frame cue : cues) {
    if (!result.cues.at(cue)) continue;
    check(new_frames.at(*result.cues[cue]) == old_frames[cue], "a cue stays on its frame");
    ++placed;
  }

  std::sort(old_frames.begin(), old_frames.end());
  std::sort(new_frames.begin(), new_frames.end());
  std::vector<Picture> shared;
  std::set_intersection(old_frames.begin(), old_frames.end(), new_frames.begin(), new_frames.end(),
                        std::back_inserter(shared));
  check(placed == shared.size(), "only cues on removed footage are flagged");

  std::cout << name << ": " << old_cut.size() << " shots, " << cues.size() << " cues, "
            << result.changes.size() << " changes, " << took.count() << " ms" << std::endl;
  for (Frame reach : {Frame{3}, INT64_MAX}) try_nudges(old_cut, new_cut, cues, result, reach);
  try_sounds(old_cut, new_cut, result.cues);
}

}  // namespace

int main(int argc, char **argv) {
  const Cut film = make_film(argc > 1 ? std::stoi(argv[1]) : 3000);
  try_recut("unchanged", film, film);
  try_recut("heavy recut", film, recut_heavily(film));

  Cut shuffled = film;
  std::shuffle(shuffled.begin(), shuffled.end(), generator);
  try_recut("shuffled", film, shuffled);

  // The worst case: every shot could be any shot of the other cut, and nothing says which.
  Cut old_stock, new_stock;
  for (int shot = 0; shot < 1000; ++shot) {
    old_stock.push_back({"skyline", below(50), 51 + 2 * below(25)});
    new_stock.push_back({"skyline", below(50), 50 + 2 * below(25)});
  }
  try_recut("all one stock shot", old_stock, new_stock);
}
