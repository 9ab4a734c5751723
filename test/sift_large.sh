#!/bin/sh
# Sifts very large collections. It's timed, so it has a build of its own, with no sanitizers.
set -eu

work=$(mktemp -d)
trap 'rm -r "$work"' EXIT

stet build --lib c draughts.stet -o "$work/c"
cc -O2 -iquote "$work/c" hosts/c/archive.c "$work/c/libdraughts.a" -pthread -o "$work/archive"
(ulimit -s 512 && python3 hosts/c/test_sift_large.py "$work/archive")
