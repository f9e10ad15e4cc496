#!/bin/sh
# Tests run vector code a lane at a time, so this runs the real instructions, at both widths.
set -e
stet build tests/built.stet -o tmp/built
tmp/built
stet build tests/built.stet --no-avx512 -o tmp/built-narrow
tmp/built-narrow
stet build tests/long_texts.stet -o tmp/long-texts
tmp/long-texts
stet build tests/near_goal.stet -o tmp/near-goal
tmp/near-goal
