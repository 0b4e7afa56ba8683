#!/bin/sh
# Builds the library for C, and tests the time of large rewrites. It runs in the package's folder.
set -eu

DIST=dist/rewrites
. test/c/compile.inc

compile test/c/rewrites.c rewrites
$DIST/rewrites

compile test/c/unwritten.c unwritten
$DIST/unwritten
