#!/bin/sh
set -eu
# Builds the library for C, and runs the programs in hosts/c against it.

stet build --lib c powercut.stet -o dist/c
cc -O2 -Wall -Wextra -Werror -iquote dist/c hosts/c/tests.c \
  dist/c/powercut_rt.c dist/c/powercut_try.c dist/c/libpowercut.a -pthread -o dist/tests
dist/tests
