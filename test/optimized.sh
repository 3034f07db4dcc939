#!/bin/sh
# Runs each program in built/. Their times are promised of an optimized build, and a .stet script
# isn't one.
set -e
for source in test/built/*.stet; do
  program=tmp/$(basename "$source" .stet)
  stet build "$source" -o "$program"
  "$program"
done
