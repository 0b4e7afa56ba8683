#!/bin/sh
# Builds the library for C, and tests its answers from there. It runs in the package's folder.
set -eu

DIST=dist/hosts
. test/compile.inc

compile test/api.c api
$DIST/api

compile test/heaps.c heaps
$DIST/heaps

compile hosts/c/relay.c relay
python3 -B hosts/c/test_relay.py $DIST/relay

compile test/dump.c dump
python3 -B test/against_expat.py $DIST/dump
