#!/bin/sh
# Builds the library for C, and tests its answers from there. It runs in the package's folder.
set -eu

DIST=dist/hosts
. test/c/compile.inc

compile test/c/api.c api
$DIST/api

compile test/c/heaps.c heaps
$DIST/heaps

# Prints README.md's block of code in a language.
shown() { awk -v start="\`\`\`$1" '/^```/ { is_inside = $0 == start; next } is_inside' README.md; }

shown c > $DIST/move.c
compile $DIST/move.c move
$DIST/move > $DIST/moved.xml
shown xml | diff - $DIST/moved.xml

compile hosts/c/relay.c relay
python3 -B hosts/c/test_relay.py $DIST/relay

compile test/c/dump.c dump
python3 -B test/c/against_expat.py $DIST/dump
