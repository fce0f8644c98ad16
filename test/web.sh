#!/bin/sh
# Runs the tests of deep results as JavaScript and as Wasm, whose stacks are much smaller.
set -eu
cd "$(dirname "$0")/.."
stet test tests/depth.tests --js
stet test tests/depth.tests --wasm
