#!/bin/sh
# Does what README.md's first section tells a user to: runs its examples, and a suite of a real size,
# by the command that it gives.
set -eu

mkdir -p tmp/readme
sed -n '/^## Using it/,/^## How it decides/p' README.md >tmp/readme/section.md
flags=$(sed -n 's/^    stet test//p' tmp/readme/section.md)

# Without their own time limits, the tests run out of steps unless that command makes them quick.
{
  echo 'import chartdiff { Image, Rect }'
  sed -n '/^```stet/,/^```$/{/^```/d; /^import/d; /set_time_limit/d; p;}' tmp/readme/section.md
} >tmp/readme/examples.tests
sed 's|\./samples|/tests/samples|; /set_time_limit/d' tests/hundred_pairs.tests >tmp/readme/suite.tests

stet test $flags tmp/readme/examples.tests
stet test $flags tmp/readme/suite.tests
