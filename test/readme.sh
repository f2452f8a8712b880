#!/bin/sh
# Does what README.md tells a user to: pastes its examples into one test file, in order, and runs
# them and a suite of a real size by the command that it gives.
set -eu

mkdir -p tmp/readme
flags=$(sed -n 's/^    stet test//p' README.md)

# All that changes is the package's name, which has no scope in its own project.
sed -n '/^```stet/,/^```$/{/^```/d; s|charts/chartdiff|chartdiff|; p;}' README.md \
  >tmp/readme/examples.tests
stet test $flags tmp/readme/examples.tests

# Without their own time limits, the tests run out of steps unless that command makes them quick.
sed '/set_time_limit/d' tmp/readme/examples.tests >tmp/readme/unlimited.tests
sed 's|\./samples|/tests/samples|; /set_time_limit/d' tests/hundred_pairs.tests >tmp/readme/suite.tests
stet test $flags tmp/readme/unlimited.tests
stet test $flags tmp/readme/suite.tests
