#!/bin/sh
# Builds the library for C++, and runs the programs in hosts/cpp. It runs in the package's folder.
set -eu

stet build --lib c lathe.stet -o dist/c
(cd dist/c && cc -O2 -c lathe_rt.c lathe_try.c)

build() {
  c++ -std=c++20 -O2 -Wall -Wextra -Werror -Idist/c "hosts/cpp/$1.cpp" \
    dist/c/lathe_rt.o dist/c/lathe_try.o dist/c/liblathe.a -pthread -o "dist/$1"
}

build tests
dist/tests

build demo
dist/demo > dist/demo.txt
diff hosts/cpp/demo.txt dist/demo.txt

build older_program
printed=$(dist/older_program)
test "$printed" = "97.3 N"
if command -v valgrind > /dev/null; then
  valgrind -q --error-exitcode=1 --leak-check=full --show-leak-kinds=all \
    --errors-for-leak-kinds=all dist/older_program
fi
