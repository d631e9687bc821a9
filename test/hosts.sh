#!/bin/sh
# Releases the library for C on a fresh copy of the project, and runs its callers against that. It
# runs in the package's folder.
set -eu

copy=$(mktemp -d)
trap 'rm -rf "$copy"' EXIT
for entry in *; do
  case $entry in
    out | dist | tmp) ;;
    *) cp -R "$entry" "$copy" ;;
  esac
done
cd "$copy"

# A release proves more than `stet prove` does, so a plain build can't stand in for it.
stet release radiators.stet --lib c -o out

compile() {
  cc -O2 -Wall -Wextra -Werror -iquote out "$1" out/radiators_rt.c out/libradiators.a \
    -pthread -lm -o "out/$(basename "$1" .c)"
}

compile hosts/c/fitter.c
out/fitter > out/sheet.txt
diff hosts/c/sheet.txt out/sheet.txt

out/fitter 12 > out/weak.txt
test "$(sed -n 's/ is short by .*//p' out/weak.txt | paste -sd, -)" = \
  'Hall,Lounge,Front bedroom,Back bedroom,Loft'
grep -q '^Loft is short by 52 l/h' out/weak.txt
grep -q '^Loft limits the rest' out/weak.txt

out/fitter 60 > out/strong.txt
test "$(grep -c 'is short' out/strong.txt)" = 0
grep -qx 'Loft limits the rest, with 11\.2 kPa to spare\.' out/strong.txt

out/fitter 1 > out/feeble.txt
grep -q '^Loft limits the rest' out/feeble.txt

compile hosts/c/tests.c
out/tests

# The README's example has to print what its comment says.
sed -n '/^```c$/,/^```$/p' README.md | sed '1d;$d' > out/example.c
compile out/example.c
out/example > out/example.txt
sed -n 's|.*printf(.*// ||p' out/example.c | diff - out/example.txt
