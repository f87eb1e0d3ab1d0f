// A small caller, which prints the change list and the cue sheet for one recut scene.
#include <iostream>

#include "recut.hpp"

namespace {

std::ostream &operator<<(std::ostream &out, const recut::Clip &clip) {
  return out << clip.source << " [" << clip.start << ", " << clip.end << ")";
}

std::ostream &operator<<(std::ostream &out, recut::ShotPart part) {
  switch (part) {
    case recut::ShotPart::head: return out << "head";
    case recut::ShotPart::middle: return out << "middle";
    case recut::ShotPart::tail: return out << "tail";
  }
  return out;
}

void print(const recut::Move &move) {
  std::cout << "at " << move.from << " move " << move.length << " frames to " << move.to;
}

void print(const recut::Trim &trim) {
  std::cout << "at " << trim.at << " trim " << trim.part << ": " << trim.footage;
}

void print(const recut::Extend &extend) {
  std::cout << "at " << extend.at << " extend " << extend.part << ": " << extend.footage;
}

void print(const recut::Remove &remove) {
  std::cout << "at " << remove.at << " remove " << remove.footage;
}

void print(const recut::Insert &insert) {
  std::cout << "at " << insert.at << " insert " << insert.footage;
}

void print(const recut::Replace &replace) {
  std::cout << "at " << replace.at << " replace " << replace.removed << " with " << replace.added;
}

}  // namespace

int main() try {
  const recut::Cut old_cut = {
      {"market", 0, 240}, {"ada-take1", 100, 220}, {"danfo", 0, 72}, {"tunde", 50, 250}};
  const recut::Cut new_cut = {{"danfo", 0, 72},   {"market", 24, 240}, {"ada-take3", 90, 200},
                              {"tunde", 50, 150}, {"tunde", 150, 250}, {"lagoon", 0, 96}};
  const std::vector<std::string> names = {"hawker", "door slam", "bus horn", "phone"};
  const std::vector<recut::Frame> cues = {60, 300, 370, 600};

  const recut::Comparison result = recut::compare(old_cut, new_cut, cues);

  for (std::size_t i = 0; i < result.changes.size(); ++i) {
    std::cout << i + 1 << ". ";
    std::visit([](const auto &change) { print(change); }, result.changes[i]);
    std::cout << "\n";
  }

  for (std::size_t i = 0; i < cues.size(); ++i) {
    const std::optional<recut::Frame> now = result.cues[i];
    std::cout << names[i] << ": " << cues[i] << " -> "
              << (now ? std::to_string(*now) : "FOOTAGE REMOVED") << "\n";
  }
} catch (const std::exception &error) {
  std::cerr << error.what() << "\n";
  return 1;
}
