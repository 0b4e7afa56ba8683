#!/bin/sh
# Builds the library for C, and tests its time and memory. It runs in the package's folder.
set -eu

DIST=dist/sizes
. test/compile.inc

compile test/large.c large
$DIST/large

compile test/memory.c memory
$DIST/memory
