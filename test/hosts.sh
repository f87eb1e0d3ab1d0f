#!/bin/sh
# Builds the library for C++, and runs its callers. It runs in the package's folder.
set -eu

stet build --lib c recut.stet -o dist/c
cc -O2 -c dist/c/recut_rt.c -o dist/recut_rt.o
cc -O2 -c dist/c/recut_try.c -o dist/recut_try.o

build() {
  source=$1
  shift
  c++ -std=c++17 -Wall -Wextra -Werror "$@" -Idist/c -Ihosts/cpp "$source" \
    dist/recut_rt.o dist/recut_try.o dist/c/librecut.a -pthread -o "dist/$(basename "$source" .cpp)"
}

# Prints one of README.md's blocks, given its language and its number among those.
readme_block() {
  awk -v fence="\`\`\`$1" -v wanted="$2" '
    /^```/ { is_inside = $0 == fence && ++count == wanted; next }
    is_inside' README.md
}

build hosts/cpp/tests.cpp
dist/tests

build hosts/cpp/feature_length.cpp -O2
dist/feature_length

build hosts/cpp/long_loops.cpp -O2
dist/long_loops

for number in 1 2 3; do
  readme_block cpp $number > dist/example.cpp
  build dist/example.cpp
  dist/example > "dist/example$number.txt"
done
readme_block text 1 | diff - dist/example1.txt

build hosts/cpp/demo.cpp
dist/demo > dist/demo.txt
diff - dist/demo.txt <<'END'
1. at 360 move 72 frames to 0
2. at 72 trim head: market [0, 24)
3. at 288 replace ada-take1 [100, 220) with ada-take3 [90, 200)
4. at 598 insert lagoon [0, 96)
footstep: 22 -> FOOTAGE REMOVED, nudged to 72 with offset 2
hawker: 60 -> 108
door slam: 300 -> FOOTAGE REMOVED
bus horn: 370 -> 10
phone: 600 -> 566
street: needs work
  [200, 240) at 248
  [240, 360) lost to change 3
  [360, 432) at 0
  [432, 500) at 398
  fill [288, 398)
Tunde's line: slid
  [450, 600) at 416
highlife: needs work
  [0, 24) lost to change 2
  [24, 240) at 72, drift 82
  [240, 360) lost to change 3
  [360, 432) at 0, drift -326
  [432, 500) at 398, drift 0
  start at -34, overhanging the head by 34 and the tail by 0
sting: LOST
  [290, 330) lost to change 3
  sync point lost to change 3
END
