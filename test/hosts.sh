#!/bin/sh
# Builds the library for C, and runs the C tests, the demo and README.md's example. It runs in the
# package's folder.
set -eu

stet build --lib c crate.stet -o dist/c

compile() {
  cc -O2 -Wall -Wextra -Werror -iquote dist/c "$@" \
    dist/c/crate_rt.c dist/c/crate_try.c dist/c/libcrate.a -pthread -lm
}

compile hosts/c/tests.c -o dist/tests
dist/tests

compile hosts/c/courier.c -o dist/courier
dist/courier > dist/report.txt
grep -Fx 'too cold from 13:40 to 26:44, by up to 10.1, during: apron van gallery' dist/report.txt
grep -Fx 'Rest the crate for 17:45 before opening it.' dist/report.txt
dist/courier 24 | grep -Fx 'Rest the crate for 23:10 before opening it.'
dist/courier 1.5 | tail -n 1 | grep -Fx 'Rest the crate for 13:54 before opening it.'

expect_usage() {
  status=0
  dist/courier "$@" > dist/report.txt 2> dist/errors.txt || status=$?
  echo 'Usage: courier [HOURS_ON_THE_APRON | tour]' | diff - dist/errors.txt
  diff /dev/null dist/report.txt
  test "$status" -eq 2
}

expect_usage 0
expect_usage x
expect_usage 4 4
expect_usage tour 4

dist/courier tour > dist/tour.txt
diff - dist/tour.txt << 'END'
too cold from 13:40 to 30:29, by up to 10.1, during: apron customs
temperature swing from 14:10 to 15:47, by up to 0.208, during: apron
bowing from 16:52 to 45:18, by up to 0.863, during: customs van gallery
too warm from 111:37 to 118:34, by up to 2.99, during: summer-apron home
bowing from 111:56 to 125:49, by up to 0.609, during: summer-apron home
bowing from 126:06 to 127:05, by up to 0.316, during: home

customs: arrives at 16:00, rests for 17:49, opens at 33:49.
gallery: arrives at 36:19, rests for 24:00, opens at 60:19.
home: arrives at 112:19, rests for 13:46, opens at 126:05.
END

compile hosts/c/courier_tests.c -o dist/courier_tests
dist/courier_tests > dist/stops.txt
diff - dist/stops.txt << 'END'
customs: arrives at 22:15, rests for 3:23, opens at 25:38. Warning: the panel will be wet.
customs: arrives at 22:15, stays shut: the room is outside the lender's limits.
customs: arrives at 22:15, stays shut: after a week the panel would be near or below the dew point.
customs: arrives at 22:15, stays shut: after a week the panel wouldn't have reached the room's temperature.
customs: arrives at 16:00, rests for 10:00, cut short by 7:49, opens at 26:00.
customs: arrives at 22:15, rests for 2:00, cut short by 1:23, opens at 24:15. Warning: the panel will be wet.
customs: arrives at 16:00, stays shut: after its longest rest the panel would be near or below the dew point.
customs: arrives at 14:30, rests for 0:30, cut short by 16:50, opens at 15:00. Warning: unsafe to open from 15:12, when the panel would be near or below the dew point.
customs: arrives at 14:30, rests for 0:30, cut short by 16:50, opens at 15:00. Warning: the panel will be wet. Warning: unsafe to open from 15:12, when the panel would be near or below the dew point.
END

# README.md's example prints what README.md says that it does.
readme_block() { sed -n "/^\`\`\`$1\$/,/^\`\`\`\$/p" README.md | sed '1d;$d'; }
readme_block c > dist/example.c
compile dist/example.c -o dist/example
dist/example > dist/example.txt
readme_block text | diff - dist/example.txt

# A report that couldn't be written isn't a success.
if dist/courier >&- 2> /dev/null; then
  echo "The courier's report was lost, but it exited with 0."
  exit 1
fi
