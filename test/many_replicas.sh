#!/bin/sh
# Its times are promised of an optimized build, and a .stet script isn't one.
set -e
stet build test/built/many_replicas.stet -o tmp/many_replicas
tmp/many_replicas
