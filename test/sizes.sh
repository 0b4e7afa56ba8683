#!/bin/sh
# Builds the library for C, and tests its time and memory. It runs in the package's folder.
set -eu

DIST=dist/sizes
. test/c/compile.inc

compile test/c/large.c large
$DIST/large

compile test/c/memory.c memory
$DIST/memory
