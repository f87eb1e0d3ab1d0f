// A small caller, which prints the change list, the cues and the sounds for one recut scene.
#include <iostream>

#include "recut.hpp"

namespace {

std::ostream &operator<<(std::ostream &out, const recut::Clip &clip) {
  return out << clip.source << " [" << clip.start << ", " << clip.end << ")";
}

std::ostream &operator<<(std::ostream &out, recut::ShotPart part) {
  switch (part) {
    case recut::ShotPart::head: return out << "head";
    case recut::ShotPart::middle: return out << "middle";
    case recut::ShotPart::tail: return out << "tail";
  }
  return out;
}

std::ostream &operator<<(std::ostream &out, recut::Verdict verdict) {
  switch (verdict) {
    case recut::Verdict::lost: return out << "LOST";
    case recut::Verdict::needs_work: return out << "needs work";
    case recut::Verdict::slid: return out << "slid";
    case recut::Verdict::untouched: return out << "untouched";
  }
  return out;
}

void print(const recut::Move &move) {
  std::cout << "at " << move.from << " move " << move.length << " frames to " << move.to;
}

void print(const recut::Trim &trim) {
  std::cout << "at " << trim.at << " trim " << trim.part << ": " << trim.footage;
}

void print(const recut::Extend &extend) {
  std::cout << "at " << extend.at << " extend " << extend.part << ": " << extend.footage;
}

void print(const recut::Remove &remove) {
  std::cout << "at " << remove.at << " remove " << remove.footage;
}

void print(const recut::Insert &insert) {
  std::cout << "at " << insert.at << " insert " << insert.footage;
}

void print(const recut::Replace &replace) {
  std::cout << "at " << replace.at << " replace " << replace.removed << " with " << replace.added;
}

void print(const recut::PlacedPart &part) {
  std::cout << "  [" << part.start << ", " << part.end << ") at " << part.new_at;
  if (part.drift) std::cout << ", drift " << *part.drift;
  std::cout << "\n";
}

// The printed list counts from 1, and an index from 0.
void print(const recut::LostPart &part) {
  std::cout << "  [" << part.start << ", " << part.end << ") lost to change " << part.change + 1
            << "\n";
}

void print(const recut::CarriedSound &sound) {
  std::cout << sound.verdict << "\n";
  for (const recut::SoundPart &part : sound.parts) {
    std::visit([](const auto &which) { print(which); }, part);
  }
  for (const recut::Gap &gap : sound.gaps) {
    std::cout << "  fill [" << gap.start << ", " << gap.end << ")\n";
  }
  if (sound.whole) {
    std::cout << "  start at " << sound.whole->start << ", overhanging the head by "
              << sound.whole->head_overhang << " and the tail by " << sound.whole->tail_overhang
              << "\n";
  }
  if (sound.sync_point_lost_to) {
    std::cout << "  sync point lost to change " << *sound.sync_point_lost_to + 1 << "\n";
  }
}

}  // namespace

int main() try {
  const recut::Cut old_cut = {
      {"market", 0, 240}, {"ada-take1", 100, 220}, {"danfo", 0, 72}, {"tunde", 50, 250}};
  const recut::Cut new_cut = {{"danfo", 0, 72},   {"market", 24, 240}, {"ada-take3", 90, 200},
                              {"tunde", 50, 150}, {"tunde", 150, 250}, {"lagoon", 0, 96}};
  const std::vector<std::string> names = {"footstep", "hawker", "door slam", "bus horn", "phone"};
  const std::vector<recut::Frame> cues = {22, 60, 300, 370, 600};
  const recut::Frame reach = 3;

  const recut::NudgedComparison result = recut::nudge_cues(old_cut, new_cut, cues, reach);

  for (std::size_t i = 0; i < result.changes.size(); ++i) {
    std::cout << i + 1 << ". ";
    std::visit([](const auto &change) { print(change); }, result.changes[i]);
    std::cout << "\n";
  }

  for (std::size_t i = 0; i < cues.size(); ++i) {
    const std::optional<recut::Frame> now = result.cues[i];
    std::cout << names[i] << ": " << cues[i] << " -> "
              << (now ? std::to_string(*now) : "FOOTAGE REMOVED");
    if (const std::optional<recut::Nudge> &nudge = result.nudges[i]) {
      std::cout << ", nudged to " << nudge->new_at << " with offset " << nudge->offset;
    }
    std::cout << "\n";
  }

  // The first two are cut to picture. The others have sync points, so they're kept whole.
  const std::vector<std::string> sound_names = {"street", "Tunde's line", "highlife", "sting"};
  const std::vector<recut::Sound> sounds = {{200, 500}, {450, 600}, {0, 500, 450}, {290, 330, 300}};

  const recut::SoundSheet sheet = recut::carry_sounds(old_cut, new_cut, sounds);

  for (std::size_t i = 0; i < sounds.size(); ++i) {
    std::cout << sound_names[i] << ": ";
    print(sheet.sounds[i]);
  }
} catch (const std::exception &error) {
  std::cerr << error.what() << "\n";
  return 1;
}
