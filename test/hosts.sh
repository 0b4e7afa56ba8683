#!/bin/sh
# Builds the library for C, and tests it from there. It runs in the package's folder.
set -eu

stet build --lib c xmlfrag.stet -o dist/c

compile() {
  cc -O2 -Wall -Wextra -Werror -iquote dist/c "$1" dist/c/xmlfrag_try.c dist/c/libxmlfrag.a -pthread -o "$2"
}

compile test/api.c dist/api
dist/api

compile hosts/c/relay.c dist/relay
python3 -B hosts/c/test_relay.py dist/relay

compile test/dump.c dist/dump
python3 -B test/against_expat.py dist/dump

compile test/large.c dist/large
dist/large

compile test/memory.c dist/memory
dist/memory
