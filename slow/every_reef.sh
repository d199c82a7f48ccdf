#!/bin/sh
# Sets every reef that the page can open, in batches of 99, and compares each batch with its
# fingerprint. Setting one panics unless its touches solve it, so this also shows that no address
# leads to a broken page. It takes a few minutes.
set -e
cd "$(dirname "$0")/.."
report=$(stet eval --for 20m site/src/reef.stet 'faults_in_batch(each(Level.all), each(0..101))')
echo "$report"
[ "${report##*=> }" = '[] (all 404 cases)' ]
