#!/bin/sh
# Builds each whole program in README.md as it's shown, and runs it under Valgrind. It has to free
# all of its memory, and print the line that one of its comments gives.
set -eu

if ! command -v valgrind > /dev/null; then
  echo "Valgrind isn't installed" > "$SKIP_FILE"
  exit 0
fi

out=dist/readme
rm -rf "$out"
stet build --lib c lathe.stet -o "$out"
(cd "$out" && cc -O2 -c lathe_rt.c lathe_try.c)

# Each block of C++ is named for its line.
awk -v out="$out" '
  /^```/ { file = ($0 == "```cpp") ? out "/line" NR ".cpp" : ""; next }
  file { print > file }
' README.md

grep -l lathe_Heap "$out"/*.cpp | xargs grep -q '// 720000 cells' || {
  echo "README.md doesn't show how to use a lathe on its own heap"
  exit 1
}

for source in $(grep -l '^int main' "$out"/*.cpp); do
  c++ -std=c++20 -O2 -Wall -Wextra -Werror -I"$out" -Ihosts/cpp "$source" "$out"/*.o \
    "$out/liblathe.a" -pthread -o "$out/example"
  printed=$(valgrind -q --error-exitcode=1 --leak-check=full --show-leak-kinds=all \
    --errors-for-leak-kinds=all "$out/example")
  echo "$source printed: $printed"
  grep -qxF "  // $printed" "$source"
  cat "$source" >> "$out/ran.txt"
done

# They have to show how to free whatever the library returns. Shavings go with their report.
for drop in $(grep -o 'lathe_drop_[A-Za-z]*' "$out/lathe.h" | grep -v ShavingList | sort -u); do
  grep -qF "$drop(" "$out/ran.txt" || {
    echo "No program in README.md calls $drop"
    exit 1
  }
done
