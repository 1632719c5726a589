#!/bin/sh
# Builds the library for C, and runs the C tests and the demo. It runs in the package's folder.
set -eu

stet build --lib c crate.stet -o dist/c

compile() {
  cc -O2 -Wall -Wextra -Werror -iquote dist/c "$@" \
    dist/c/crate_rt.c dist/c/crate_try.c dist/c/libcrate.a -pthread -lm
}

compile hosts/c/tests.c -o dist/tests
dist/tests

compile hosts/c/courier.c -o dist/courier
dist/courier > dist/report.txt
grep -Fx 'too cold from 13:40 to 26:44, by up to 10.1, during: apron van gallery' dist/report.txt
grep -Fx 'Rest the crate for 17:45 before opening it.' dist/report.txt
dist/courier 24 | grep -Fx 'Rest the crate for 23:10 before opening it.'

# A report that couldn't be written isn't a success.
if dist/courier >&- 2> /dev/null; then
  echo "The courier's report was lost, but it exited with 0."
  exit 1
fi
