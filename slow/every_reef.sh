#!/bin/sh
# Sets every reef that the page can open, in batches of 99. Setting one panics unless its touches
# solve it, so this shows that no address leads to a broken page. It takes a few minutes.
set -e
cd "$(dirname "$0")/.."
report=$(stet eval --for 20m site/src/reef.stet 'sets_batch(each(Level.all), each(0..101))')
echo "$report"
[ "$(echo "$report" | wc -l)" -eq 1 ] && echo "$report" | grep -q 'true'
