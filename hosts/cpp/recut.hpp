// The C++17 interface of recut. Results are ordinary values, so there's nothing to free, and any
// number of threads may call at once.
//
// The types come first, and then the four calls: compare, nudge_cues, carry_sounds and apply.
#pragma once

#include <cstddef>
#include <cstdint>
#include <memory>
#include <new>
#include <optional>
#include <stdexcept>
#include <string>
#include <variant>
#include <vector>

#include "recut.h"

namespace recut {

using Frame = std::int64_t;

// The frames of one source from `start` up to, but not including, `end`. The name is UTF-8.
struct Clip { std::string source; Frame start, end; };
using Cut = std::vector<Clip>;

inline bool operator==(const Clip &a, const Clip &b) {
  return a.source == b.source && a.start == b.start && a.end == b.end;
}

enum class ShotPart : recut_ShotPart {
  head = recut_ShotPart_head,
  middle = recut_ShotPart_middle,
  tail = recut_ShotPart_tail,
};

// A position counts frames from 0, in the cut as the changes before it have left it. A move lifts
// out `length` frames at `from`, closes the gap, and then puts them back at `to`.
struct Move { Frame from, length, to; };
struct Trim { Frame at; ShotPart part; Clip footage; };
struct Extend { Frame at; ShotPart part; Clip footage; };
struct Remove { Frame at; Clip footage; };
struct Insert { Frame at; Clip footage; };
struct Replace { Frame at; Clip removed, added; };
using Change = std::variant<Move, Trim, Extend, Remove, Insert, Replace>;

// Footage and where it starts in each cut. If earlier changes only shifted it, it isn't moved.
struct SharedFootage { Clip footage; Frame old_at, new_at; bool is_moved; };

struct Comparison {
  // What to do to the old cut, in order: first the moves, and then the rest from head to tail.
  std::vector<Change> changes;
  // The footage that both cuts have, in the old cut's order.
  std::vector<SharedFootage> shared_footage;
  // Each cue's position in the new cut, or nullopt if its footage was removed.
  std::vector<std::optional<Frame>> cues;
};

// A kept frame for a flagged cue. It's at `new_at` in the new cut. In the old cut, it was `offset`
// frames after the cue, which is negative if it was before.
struct Nudge { Frame new_at, offset; };

struct NudgedComparison : Comparison {
  // Each cue's nudge, if it has one. A cue that's nudged is still nullopt in `cues`.
  std::vector<std::optional<Nudge>> nudges;
};

// A range of the old cut, from `start` up to, but not including, `end`. With a sync point, which is
// a position in that range, the sound is kept whole. Without one, it's cut to picture.
struct Sound { Frame start, end; std::optional<Frame> sync_point = std::nullopt; };

// `start` and `end` are a part's range in the old cut. `change` is an index into the change list.
// If the sound is placed whole, `drift` is how many frames later the picture comes than the music.
struct PlacedPart { Frame start, end, new_at; std::optional<Frame> drift; };
struct LostPart { Frame start, end; std::size_t change; };
using SoundPart = std::variant<PlacedPart, LostPart>;

// A range of the new cut.
struct Gap { Frame start, end; };

// `start` is a position in the new cut, and may be negative. The overhangs count the frames of the
// sound that are before that cut's head, and after its tail.
struct PlacedWhole { Frame start, head_overhang, tail_overhang; };

// A sound gets the first of these that fits.
enum class Verdict : recut_Verdict {
  lost = recut_Verdict_lost,              // All its frames are lost, or its sync point is.
  needs_work = recut_Verdict_needs_work,  // It has several parts, or a gap.
  slid = recut_Verdict_slid,              // Its position changed.
  untouched = recut_Verdict_untouched,
};

struct CarriedSound {
  Verdict verdict;
  // In the sound's own order, and each as long as possible.
  std::vector<SoundPart> parts;
  // If it's cut to picture, what has to be filled, from head to tail.
  std::vector<Gap> gaps;
  // If it's kept whole, either where it goes or the index of the change that takes its sync point.
  std::optional<PlacedWhole> whole;
  std::optional<std::size_t> sync_point_lost_to;
};

struct SoundSheet {
  // The list that `compare` gives for the same cuts.
  std::vector<Change> changes;
  // What became of each sound, in the order that they were given.
  std::vector<CarriedSound> sounds;
};

enum class Problem {
  bad_old_clip, bad_new_clip, bad_cue, bad_change, too_long, bad_sound, bad_reach
};

// The input was refused. `index` says which clip, cue, change or sound is at fault, if one is.
struct BadInput : std::invalid_argument {
  BadInput(Problem kind, std::optional<std::size_t> at, const std::string &message)
      : std::invalid_argument(message), problem(kind), index(at) {}

  Problem problem;
  std::optional<std::size_t> index;
};

// Finds the footage that two cuts share, and the changes that turn the old one into the new one.
// Each cue is a position in the old cut.
//
// This and the calls below throw BadInput, std::bad_alloc, or else std::runtime_error for a name
// that isn't UTF-8 or a fault in the library.
inline Comparison compare(const Cut &old_cut, const Cut &new_cut,
                          const std::vector<Frame> &cues = {});

// Compares the cuts as `compare` does, and nudges each flagged cue to the nearest kept frame of its
// own shot, if that's at most `reach` frames away in the old cut. It passes over any frame that's
// now in one shot with another old shot's frames.
inline NudgedComparison nudge_cues(const Cut &old_cut, const Cut &new_cut,
                                   const std::vector<Frame> &cues, Frame reach = 0);

// Says what becomes of each sound when the old cut is changed into the new one.
inline SoundSheet carry_sounds(const Cut &old_cut, const Cut &new_cut,
                               const std::vector<Sound> &sounds);

// Makes the changes in order. In the result, clips that run into each other are joined.
inline Cut apply(const Cut &old_cut, const std::vector<Change> &changes);

// That's the whole interface. The rest of this file converts to and from the C one, in recut.h.

namespace detail {

inline BadInput bad_item(Problem problem, const char *item, std::int64_t index, const char *why) {
  std::string message = std::string(item) + " at index " + std::to_string(index) + " " + why;
  return BadInput(problem, static_cast<std::size_t>(index), message);
}

inline BadInput from_c(const recut_Problem &p) {
  switch (p.kind) {
    case recut_Problem_bad_old_clip:
      return bad_item(Problem::bad_old_clip, "the old clip", p.bad_old_clip, "has a bad range");
    case recut_Problem_bad_new_clip:
      return bad_item(Problem::bad_new_clip, "the new clip", p.bad_new_clip, "has a bad range");
    case recut_Problem_bad_cue:
      return bad_item(Problem::bad_cue, "the cue", p.bad_cue, "is outside the old cut");
    case recut_Problem_bad_change:
      return bad_item(Problem::bad_change, "the change", p.bad_change, "doesn't fit the cut");
    case recut_Problem_bad_sound:
      return bad_item(Problem::bad_sound, "the sound", p.bad_sound,
                      "has a bad range or sync point");
    case recut_Problem_too_long:
      return BadInput(Problem::too_long, std::nullopt, "there are more than 2^56 frames");
    case recut_Problem_bad_reach:
      return BadInput(Problem::bad_reach, std::nullopt, "the reach is negative");
  }
  throw std::logic_error("recut: unknown problem");
}

inline Clip from_c(const recut_Clip &clip) {
  return {{clip.source.data, clip.source.data + clip.source.size}, clip.start, clip.end};
}

inline SharedFootage from_c(const recut_SharedFootage &shared) {
  return {from_c(shared.footage), shared.old_at, shared.new_at, shared.is_moved};
}

inline std::optional<Frame> from_c(const recut_Placement &cue) {
  if (cue.kind == recut_Placement_removed) return std::nullopt;
  return cue.placed;
}

inline std::optional<Nudge> from_c(const recut_NudgeOrNone &nudge) {
  if (!nudge.is_some) return std::nullopt;
  return Nudge{nudge.value.new_at, nudge.value.offset};
}

inline Change from_c(const recut_Change &c) {
  switch (c.kind) {
    case recut_Change_move: return Move{c.move.from, c.move.length, c.move.to};
    case recut_Change_trim: return Trim{c.trim.at, ShotPart{c.trim.part}, from_c(c.trim.footage)};
    case recut_Change_extend:
      return Extend{c.extend.at, ShotPart{c.extend.part}, from_c(c.extend.footage)};
    case recut_Change_remove: return Remove{c.remove.at, from_c(c.remove.footage)};
    case recut_Change_insert: return Insert{c.insert.at, from_c(c.insert.footage)};
    case recut_Change_replace:
      return Replace{c.replace.at, from_c(c.replace.removed), from_c(c.replace.added)};
  }
  throw std::logic_error("recut: unknown change");
}

inline SoundPart from_c(const recut_SoundPart &part) {
  if (part.fate.kind == recut_Fate_lost) {
    return LostPart{part.start, part.end, static_cast<std::size_t>(part.fate.lost)};
  }
  const auto drift = part.drift.is_some ? std::optional<Frame>(part.drift.value) : std::nullopt;
  return PlacedPart{part.start, part.end, part.fate.placed, drift};
}

inline Gap from_c(const recut_Gap &gap) { return {gap.start, gap.end}; }

// This and list_from_c call each other.
inline CarriedSound from_c(const recut_CarriedSound &c);

template <class List> auto list_from_c(const List &list) {
  std::vector<decltype(from_c(*list.data))> items;
  items.reserve(list.size);
  for (std::size_t i = 0; i < list.size; ++i) items.push_back(from_c(list.data[i]));
  return items;
}

inline Comparison from_c(const recut_Comparison &c) {
  return {list_from_c(c.changes), list_from_c(c.shared_footage), list_from_c(c.cues)};
}

inline NudgedComparison from_c(const recut_NudgedComparison &c) {
  return {from_c(c.comparison), list_from_c(c.nudges)};
}

inline SoundSheet from_c(const recut_SoundSheet &c) {
  return {list_from_c(c.changes), list_from_c(c.sounds)};
}

inline Cut from_c(const recut_ClipList &clips) { return list_from_c(clips); }

inline CarriedSound from_c(const recut_CarriedSound &c) {
  CarriedSound sound;
  sound.verdict = Verdict{c.verdict};
  sound.parts = list_from_c(c.parts);
  sound.gaps = list_from_c(c.gaps);
  if (!c.whole.is_some) return sound;
  const recut_WholeFate &fate = c.whole.value;
  if (fate.kind == recut_WholeFate_lost) {
    sound.sync_point_lost_to = static_cast<std::size_t>(fate.lost);
  } else {
    sound.whole = {fate.placed.start, fate.placed.head_overhang, fate.placed.tail_overhang};
  }
  return sound;
}

// The C values borrow their sources' names from the C++ ones.
inline recut_Clip to_c(const Clip &clip) {
  return {{clip.source.data(), clip.source.size(), 0}, clip.start, clip.end};
}

inline recut_Change to_c(const Change &change) {
  recut_Change c{};
  if (auto *move = std::get_if<Move>(&change)) {
    c.kind = recut_Change_move;
    c.move = {move->from, move->length, move->to};
  } else if (auto *trim = std::get_if<Trim>(&change)) {
    c.kind = recut_Change_trim;
    c.trim = {trim->at, static_cast<recut_ShotPart>(trim->part), to_c(trim->footage)};
  } else if (auto *extend = std::get_if<Extend>(&change)) {
    c.kind = recut_Change_extend;
    c.extend = {extend->at, static_cast<recut_ShotPart>(extend->part), to_c(extend->footage)};
  } else if (auto *remove = std::get_if<Remove>(&change)) {
    c.kind = recut_Change_remove;
    c.remove = {remove->at, to_c(remove->footage)};
  } else if (auto *insert = std::get_if<Insert>(&change)) {
    c.kind = recut_Change_insert;
    c.insert = {insert->at, to_c(insert->footage)};
  } else {
    const auto &replace = std::get<Replace>(change);
    c.kind = recut_Change_replace;
    c.replace = {replace.at, to_c(replace.removed), to_c(replace.added)};
  }
  return c;
}

inline recut_Sound to_c(const Sound &sound) {
  return {sound.start, sound.end, {sound.sync_point.has_value(), sound.sync_point.value_or(0)}};
}

template <class Item> auto list_to_c(const std::vector<Item> &items) {
  std::vector<decltype(to_c(items[0]))> list;
  list.reserve(items.size());
  for (const Item &item : items) list.push_back(to_c(item));
  return list;
}

// A slice borrows its vector's items.
inline recut_ClipSlice slice(const std::vector<recut_Clip> &v) { return {v.data(), v.size()}; }
inline recut_IntSlice slice(const std::vector<Frame> &v) { return {v.data(), v.size()}; }
inline recut_SoundSlice slice(const std::vector<recut_Sound> &v) { return {v.data(), v.size()}; }
inline recut_ChangeSlice slice(const std::vector<recut_Change> &v) { return {v.data(), v.size()}; }

// Calls one of the library's C functions, and returns its answer as a C++ value, or throws. The
// function gives a Result, whose kind is `failed` if the input was refused.
template <class Result, int failed, class Function, class... Arguments>
auto call(Function function, Arguments... arguments) {
  // The heap has all the memory of one call, including its result.
  recut_Heap heap{};
  const std::unique_ptr<recut_Heap, void (*)(recut_Heap *)> guard(&heap, recut_free_heap);

  Result result;
  const recut_TryStatus status = function(&heap, arguments..., &result);
  if (status == recut_OUT_OF_MEMORY) throw std::bad_alloc();
  if (status != recut_RETURNED) throw std::runtime_error(std::string("recut: ") + recut_stopped());
  if (result.kind == failed) throw from_c(result.failed);
  return from_c(result.ok);
}

}  // namespace detail

inline Comparison compare(const Cut &old_cut, const Cut &new_cut, const std::vector<Frame> &cues) {
  const auto olds = detail::list_to_c(old_cut), news = detail::list_to_c(new_cut);
  return detail::call<recut_ComparisonOrProblem, recut_ComparisonOrProblem_failed>(
      recut_try_compare, detail::slice(olds), detail::slice(news), detail::slice(cues));
}

inline NudgedComparison nudge_cues(const Cut &old_cut, const Cut &new_cut,
                                   const std::vector<Frame> &cues, Frame reach) {
  const auto olds = detail::list_to_c(old_cut), news = detail::list_to_c(new_cut);
  return detail::call<recut_NudgedComparisonOrProblem, recut_NudgedComparisonOrProblem_failed>(
      recut_try_nudge_cues, detail::slice(olds), detail::slice(news), detail::slice(cues), reach);
}

inline SoundSheet carry_sounds(const Cut &old_cut, const Cut &new_cut,
                               const std::vector<Sound> &sounds) {
  const auto olds = detail::list_to_c(old_cut), news = detail::list_to_c(new_cut);
  const auto given = detail::list_to_c(sounds);
  return detail::call<recut_SoundSheetOrProblem, recut_SoundSheetOrProblem_failed>(
      recut_try_carry_sounds, detail::slice(olds), detail::slice(news), detail::slice(given));
}

inline Cut apply(const Cut &old_cut, const std::vector<Change> &changes) {
  const auto clips = detail::list_to_c(old_cut);
  const auto steps = detail::list_to_c(changes);
  return detail::call<recut_ClipListOrProblem, recut_ClipListOrProblem_failed>(
      recut_try_apply, detail::slice(clips), detail::slice(steps));
}

}  // namespace recut
