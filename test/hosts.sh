#!/bin/sh
set -eu
# Builds the library for C, and runs the programs in hosts/c against it.

stet build --lib c powercut.stet -o dist/c
for program in tests demo example; do
  cc -O2 -Wall -Wextra -Werror -iquote dist/c "hosts/c/$program.c" \
    dist/c/powercut_rt.c dist/c/powercut_try.c dist/c/libpowercut.a -pthread -o "dist/$program"
done

dist/tests
dist/demo > dist/demo.txt
diff hosts/c/demo.txt dist/demo.txt

# README.md shows the example and its output.
readme_block() { sed -n '/^```'"$1"'$/,/^```$/p' README.md | sed '1d;$d'; }
dist/example > dist/example.txt
readme_block c | diff - hosts/c/example.c
readme_block text | diff - dist/example.txt
