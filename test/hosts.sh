#!/bin/sh
# Builds the library for C++, and runs its tests and its demo. It runs in the package's folder.
set -eu

stet build --lib c lathe.stet -o dist/c
(cd dist/c && cc -O2 -c lathe_rt.c lathe_try.c)

build() {
  c++ -std=c++20 -O2 -Wall -Wextra -Werror -Idist/c "hosts/cpp/$1.cpp" \
    dist/c/lathe_rt.o dist/c/lathe_try.o dist/c/liblathe.a -pthread -o "dist/$1"
}

build tests
dist/tests

build demo
dist/demo > dist/demo.txt
diff hosts/cpp/demo.txt dist/demo.txt
