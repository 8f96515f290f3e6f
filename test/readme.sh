#!/bin/sh
# Builds README.md's program that gives the lathe its own heap, and runs it under Valgrind.
set -eu

if ! command -v valgrind > /dev/null; then
  echo "Valgrind isn't installed" > "$SKIP_FILE"
  exit 0
fi

out=dist/readme
rm -rf "$out"
stet build --lib c lathe.stet -o "$out"
(cd "$out" && cc -O2 -c lathe_rt.c lathe_try.c)

# Each block of C++ is named for its line.
awk -v out="$out" '
  /^```/ { file = ($0 == "```cpp") ? out "/line" NR ".cpp" : ""; next }
  file { print > file }
' README.md

source=$(grep -l lathe_Heap "$out"/*.cpp) || {
  echo "README.md doesn't show how to use a lathe on its own heap"
  exit 1
}

c++ -std=c++20 -O2 -Wall -Wextra -Werror -I"$out" -Ihosts/cpp "$source" "$out"/*.o \
  "$out/liblathe.a" -pthread -o "$out/example"
printed=$(valgrind -q --error-exitcode=1 --leak-check=full --show-leak-kinds=all \
  --errors-for-leak-kinds=all "$out/example")
echo "$printed" | grep '^720000 cells'
