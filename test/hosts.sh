#!/bin/sh
# Builds the library for C, and runs the C tests. It runs in the package's folder.
set -eu

stet build --lib c crate.stet -o dist/c

compile() {
  cc -O2 -Wall -Wextra -Werror -iquote dist/c "$@" \
    dist/c/crate_rt.c dist/c/crate_try.c dist/c/libcrate.a -pthread -lm
}

compile hosts/c/tests.c -o dist/tests
dist/tests
