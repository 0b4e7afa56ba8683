#!/bin/sh
# Builds the library for C, and tests the time of large rewrites. It runs in the package's folder.
set -eu

DIST=dist/rewrites
. test/compile.inc

compile test/rewrites.c rewrites
$DIST/rewrites

compile test/unwritten.c unwritten
$DIST/unwritten
