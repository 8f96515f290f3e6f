#!/bin/sh
# Builds the library for C++, and runs the C++ tests. It runs in the package's folder.
set -eu

stet build --lib c lathe.stet -o dist/c
(cd dist/c && cc -O2 -c lathe_rt.c lathe_try.c)

build() {
  name=$1
  shift
  c++ -std=c++20 -O2 -Wall -Wextra -Werror "$@" -Idist/c "hosts/cpp/$name.cpp" \
    dist/c/lathe_rt.o dist/c/lathe_try.o dist/c/liblathe.a -pthread -o "dist/$name"
}

build tests
dist/tests
