#!/bin/sh
# Builds the library for C, and runs its C callers. It runs in the package's folder.
set -eu

stet build --lib c firing.stet -o dist/c
compile() {
  cc -O2 -Wall -Wextra -Werror -iquote dist/c "$1" dist/c/firing_rt.c dist/c/libfiring.a \
    -pthread -o "dist/$(basename "$1" .c)"
}

compile hosts/c/tests.c
dist/tests

# The README's example prints just what the README shows.
readme_block() { sed -n '/^```'"$1"'$/,/^```$/p' README.md | sed '1d;$d'; }
readme_block c > dist/example.c
compile dist/example.c
dist/example > dist/example.txt
readme_block text | diff - dist/example.txt

compile hosts/c/demo.c
dist/demo > dist/demo.txt

# Only the fireman who waits runs short, and each of his shortages has a link.
sed '/^Waiting/,$d' dist/demo.txt | grep -q '^Nothing ran short'
sed '1,/^Waiting/d' dist/demo.txt | grep -q 'Building the fire sooner'
sed '1,/^Waiting/d' dist/demo.txt | grep -q 'Feeding sooner'
if grep 'No one change' dist/demo.txt; then exit 1; fi

# The look ahead gives a time to start within, until that has passed.
grep -q '^4:00  Left alone, steam runs short in 4 minutes, at 3,725 m. Start within 33 seconds.$' dist/demo.txt
grep -q '^5:00  Left alone, .* Even starting now, water runs short in 7 minutes' dist/demo.txt
