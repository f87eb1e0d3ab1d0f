// Tests the built library through its C++ interface.
#include <cstdlib>
#include <iostream>
#include <thread>

#include "recut.hpp"

#define CHECK(...) check((__VA_ARGS__), #__VA_ARGS__, __LINE__)

namespace {

using namespace recut;

void check(bool holds, const char *condition, int line) {
  if (holds) return;
  std::cerr << "tests.cpp:" << line << ": failed: " << condition << "\n";
  std::_Exit(1);
}

void every_kind_of_change_crosses_both_ways() {
  const Cut old_cut = {{"Ọjà", 0, 100}, {"B", 0, 50}, {"C", 10, 90}, {"D", 0, 30}, {"E", 0, 20}};
  const Cut new_cut = {{"E", 0, 20}, {"X", 0, 7}, {"Ọjà", 0, 95}, {"Y", 3, 9}, {"C", 0, 90}};
  const Comparison result = compare(old_cut, new_cut, {94, 95, 260});

  CHECK(result.changes.size() == 6);
  const auto move = std::get<Move>(result.changes[0]);
  CHECK(move.from == 260 && move.length == 20 && move.to == 0);
  const auto insert = std::get<Insert>(result.changes[1]);
  CHECK(insert.at == 20 && insert.footage == new_cut[1]);
  const auto trim = std::get<Trim>(result.changes[2]);
  CHECK(trim.at == 122 && trim.part == ShotPart::tail && trim.footage == Clip{"Ọjà", 95, 100});
  const auto replace = std::get<Replace>(result.changes[3]);
  CHECK(replace.at == 122 && replace.removed == old_cut[1] && replace.added == new_cut[3]);
  const auto extend = std::get<Extend>(result.changes[4]);
  CHECK(extend.at == 128 && extend.part == ShotPart::head && extend.footage == Clip{"C", 0, 10});
  const auto remove = std::get<Remove>(result.changes[5]);
  CHECK(remove.at == 218 && remove.footage == old_cut[3]);

  CHECK(result.shared_footage.size() == 3 && !result.shared_footage[0].is_moved);
  const SharedFootage &moved = result.shared_footage[2];
  CHECK(moved.footage == old_cut[4] && moved.old_at == 260 && moved.new_at == 0 && moved.is_moved);

  CHECK(result.cues == std::vector<std::optional<Frame>>{121, std::nullopt, 0});
  CHECK(recut::apply(old_cut, result.changes) == new_cut);
}

void splits_and_empty_cuts_have_no_changes() {
  CHECK(compare({{"A", 0, 9}}, {{"A", 0, 4}, {"A", 4, 9}}).changes.empty());
  CHECK(compare({}, {}).changes.empty());
  CHECK(recut::apply({}, {}).empty());
}

void nudges_cross() {
  const Cut old_cut = {{"A", 0, 100}, {"B", 0, 100}, {"C", 0, 100}};
  const Cut new_cut = {{"A", 0, 100}, {"B", 10, 90}, {"C", 0, 100}};
  const std::vector<Frame> cues = {50, 107, 106, 191, 100};
  const NudgedComparison result = nudge_cues(old_cut, new_cut, cues, 3);

  CHECK(result.cues == compare(old_cut, new_cut, cues).cues && result.shared_footage.size() == 3);
  CHECK(recut::apply(old_cut, result.changes) == new_cut);
  CHECK(result.nudges.size() == 5 && !result.nudges[0] && !result.nudges[2] && !result.nudges[4]);
  CHECK(result.nudges[1] && result.nudges[1]->new_at == 100 && result.nudges[1]->offset == 3);
  CHECK(result.nudges[3] && result.nudges[3]->new_at == 179 && result.nudges[3]->offset == -2);
  CHECK(!nudge_cues(old_cut, new_cut, {109}).nudges.at(0));
  CHECK(nudge_cues({}, {}, {}, 3).nudges.empty());

  const auto distant =
      nudge_cues({{"A", 0, 1000000000000}}, {{"A", 0, 10}}, {999999999999}, INT64_MAX).nudges.at(0);
  CHECK(distant && distant->new_at == 9 && distant->offset == -999999999990);
}

void sounds_cut_to_picture_cross() {
  const Cut old_cut = {{"A", 0, 100}, {"B", 0, 100}, {"C", 0, 100}};
  const Cut new_cut = {{"A", 0, 90}, {"X", 0, 50}, {"C", 0, 100}};
  const SoundSheet sheet =
      carry_sounds(old_cut, new_cut, {{50, 250}, {0, 9}, {200, 209}, {95, 105}});

  CHECK(sheet.changes.size() == 2 && sheet.sounds.size() == 4);
  const CarriedSound &across = sheet.sounds[0];
  CHECK(across.parts.size() == 4);
  const auto lost = std::get<LostPart>(across.parts[2]);
  CHECK(lost.start == 100 && lost.end == 200 && lost.change == 1);
  CHECK(std::get<Replace>(sheet.changes[lost.change]).removed == old_cut[1]);
  const auto placed = std::get<PlacedPart>(across.parts[3]);
  CHECK(placed.start == 200 && placed.end == 250 && placed.new_at == 140);
  CHECK(across.gaps.size() == 1 && across.gaps[0].start == 90 && across.gaps[0].end == 140);
  CHECK(!placed.drift && !across.whole && !across.sync_point_lost_to);

  CHECK(across.verdict == Verdict::needs_work && sheet.sounds[1].verdict == Verdict::untouched);
  CHECK(sheet.sounds[2].verdict == Verdict::slid && sheet.sounds[3].verdict == Verdict::lost);
  CHECK(carry_sounds({}, {}, {}).sounds.empty());
}

void sounds_kept_whole_cross() {
  const Cut old_cut = {{"A", 0, 100}, {"B", 0, 100}, {"C", 0, 100}};
  const Cut new_cut = {{"A", 0, 60}, {"B", 0, 100}, {"C", 0, 50}};
  const SoundSheet sheet =
      carry_sounds(old_cut, new_cut, {{0, 300, 150}, {0, 300, 260}, {0, 9, 0}});

  const CarriedSound &placed = sheet.sounds.at(0);
  CHECK(placed.whole && !placed.sync_point_lost_to && placed.gaps.empty());
  CHECK(placed.whole->start == -40);
  CHECK(placed.whole->head_overhang == 40 && placed.whole->tail_overhang == 50);
  CHECK(std::get<PlacedPart>(placed.parts.at(0)).drift == 40);
  CHECK(std::get<PlacedPart>(placed.parts.at(2)).drift == 0);

  const CarriedSound &lost = sheet.sounds.at(1);
  CHECK(!lost.whole && lost.sync_point_lost_to == 1u);
  CHECK(lost.parts.size() == 4 && !std::get<PlacedPart>(lost.parts[0]).drift);

  // A sync point of 0 isn't taken for none.
  CHECK(sheet.sounds.at(2).whole.has_value());
}

template <class Call> bool refuses(Problem problem, std::optional<std::size_t> index, Call call) {
  try {
    call();
  } catch (const BadInput &error) {
    return error.problem == problem && error.index == index;
  }
  return false;
}

void bad_input_throws() {
  const Cut good = {{"A", 0, 10}}, bad = {{"A", 0, 10}, {"B", 5, 4}};
  CHECK(refuses(Problem::bad_old_clip, 1, [&] { compare(bad, good); }));
  CHECK(refuses(Problem::bad_new_clip, 1, [&] { compare(good, bad); }));
  CHECK(refuses(Problem::bad_cue, 2, [&] { compare(good, good, {0, 9, 10}); }));
  CHECK(refuses(Problem::too_long, std::nullopt, [&] { compare(good, {{"A", 0, INT64_MAX}}); }));
  CHECK(refuses(Problem::bad_change, 0, [&] { recut::apply(good, {Move{5, 6, 0}}); }));
  CHECK(refuses(Problem::bad_sound, 1, [&] { carry_sounds(good, good, {{0, 10}, {0, 11}}); }));
  CHECK(refuses(Problem::bad_sound, 0, [&] { carry_sounds(good, good, {{0, 5, 5}}); }));
  CHECK(refuses(Problem::bad_reach, std::nullopt, [&] { nudge_cues(good, good, {9}, -1); }));
  CHECK(refuses(Problem::bad_cue, 0, [&] { nudge_cues(good, good, {10}, -1); }));
}

void a_name_that_is_not_utf8_throws_and_the_next_call_works() {
  bool threw = false;
  try {
    compare({{"\xff", 0, 10}}, {});
  } catch (const std::runtime_error &) {
    threw = true;
  }
  CHECK(threw);
  CHECK(compare({{"A", 0, 10}}, {}).changes.size() == 1);
}

void threads_can_call_at_once() {
  std::vector<std::thread> threads;
  for (int i = 0; i < 4; ++i) {
    threads.emplace_back([] {
      for (int round = 0; round < 200; ++round) {
        every_kind_of_change_crosses_both_ways();
        nudges_cross();
        sounds_cut_to_picture_cross();
        a_name_that_is_not_utf8_throws_and_the_next_call_works();
      }
    });
  }
  for (std::thread &thread : threads) thread.join();
}

}  // namespace

int main() {
  every_kind_of_change_crosses_both_ways();
  splits_and_empty_cuts_have_no_changes();
  nudges_cross();
  sounds_cut_to_picture_cross();
  sounds_kept_whole_cross();
  bad_input_throws();
  a_name_that_is_not_utf8_throws_and_the_next_call_works();
  threads_can_call_at_once();
  std::cout << "The C++ tests passed.\n";
}
