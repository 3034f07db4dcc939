#!/bin/sh
# Its times are promised of an optimized build, and a .stet script isn't one.
set -e
stet build test/built/nan_declarations.stet -o tmp/nan_declarations
tmp/nan_declarations
