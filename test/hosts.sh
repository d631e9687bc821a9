#!/bin/sh
# Builds the library for C, and runs its callers. It runs in the package's folder.
set -eu

stet build --lib c radiators.stet -o dist/c
cc -O2 -c dist/c/radiators_rt.c -o dist/radiators_rt.o
compile() {
  cc -O2 -Wall -Wextra -Werror -iquote dist/c "$1" dist/radiators_rt.o dist/c/libradiators.a \
    -pthread -lm -o "dist/$(basename "$1" .c)"
}

compile hosts/c/fitter.c
dist/fitter > dist/sheet.txt
diff hosts/c/sheet.txt dist/sheet.txt

dist/fitter 12 > dist/weak.txt
test "$(sed -n 's/ is short by .*//p' dist/weak.txt | paste -sd, -)" = \
  'Hall,Lounge,Front bedroom,Back bedroom,Loft'
grep -q '^Loft is short by 52 l/h' dist/weak.txt
grep -q '^Loft limits the rest' dist/weak.txt

dist/fitter 60 > dist/strong.txt
test "$(grep -c 'is short' dist/strong.txt)" = 0
grep -qx 'Loft limits the rest, with 11\.2 kPa to spare\.' dist/strong.txt

dist/fitter 1 > dist/feeble.txt
grep -q '^Loft limits the rest' dist/feeble.txt

compile hosts/c/tests.c
dist/tests

# The README's example has to print what its comment says.
sed -n '/^```c$/,/^```$/p' README.md | sed '1d;$d' > dist/example.c
compile dist/example.c
dist/example > dist/example.txt
sed -n 's|.*printf(.*// ||p' dist/example.c | diff - dist/example.txt
