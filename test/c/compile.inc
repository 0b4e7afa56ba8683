# For the scripts in test/ to include. It builds the library for C in the folder $DIST.
stet build --lib c xmlfrag.stet -o "$DIST"

# Builds a C file as $DIST/NAME.
compile() {
  cc -O2 -Wall -Wextra -Werror -iquote "$DIST" "$1" "$DIST/xmlfrag_try.c" "$DIST/libxmlfrag.a" -pthread -o "$DIST/$2"
}
