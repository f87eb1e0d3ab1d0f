#!/bin/sh
# Builds the library for C++, and runs its callers. It runs in the package's folder.
set -eu

stet build --lib c recut.stet -o dist/c
cc -O2 -c dist/c/recut_rt.c -o dist/recut_rt.o
cc -O2 -c dist/c/recut_try.c -o dist/recut_try.o

build() {
  name=$1
  shift
  c++ -std=c++17 -Wall -Wextra -Werror "$@" -Idist/c "hosts/cpp/$name.cpp" \
    dist/recut_rt.o dist/recut_try.o dist/c/librecut.a -pthread -o "dist/$name"
}

build tests
dist/tests

build feature_length -O2
dist/feature_length
