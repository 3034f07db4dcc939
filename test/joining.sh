#!/bin/sh
# Only an optimized build drops the copy from `a = a.concat(b)`, and a .stet script isn't one.
set -e
stet build test/built/joining.stet -o tmp/joining
tmp/joining
