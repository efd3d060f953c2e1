#!/bin/sh
# Tests run as native code, but players are dealt their tables by JavaScript. One sine that differed
# at the edge of a limit would give them another banquet, so the fingerprints are checked there too.
set -e
cd "$(dirname "$0")/../.."
stet test --js site/src/rules/banquet.tests site/src/rules/drill.tests
