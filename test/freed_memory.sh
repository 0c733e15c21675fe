#!/bin/sh
# Builds the package with an allocator that checks what it frees. It runs in the package's folder.
set -eu
work=$(mktemp -d)
trap 'rm -rf "$work"' EXIT
stet build --lib c hosts/watched.stet -o "$work"
cc -O2 -iquote "$work" hosts/watched.c "$work/watched_rt.c" "$work/libwatched.a" -pthread \
  -o "$work/watched"
"$work/watched"
