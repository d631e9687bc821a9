#!/bin/sh
# Follows README.md on a fresh copy of the project, and runs the C callers against the library that
# it builds. It runs in the package's folder. Any arguments are added to README.md's release command.
set -eu

copy=$(mktemp -d)
trap 'rm -rf "$copy"' EXIT
for entry in *; do
  case $entry in
    out | dist | tmp) ;;
    *) cp -R "$entry" "$copy" ;;
  esac
done
cd "$copy"

# Prints one of README.md's fenced blocks, given its language and its number among those.
block() {
  awk -v fence="\`\`\`$1" -v n="$2" '/^```$/ { on = 0 } on; $0 == fence { on = ++seen == n }' README.md
}

compile() {
  cc -O2 -Wall -Wextra -Werror -iquote out "$1" out/radiators_rt.c out/libradiators.a \
    -pthread -lm -o "out/$(basename "$1" .c)"
}

# Takes an example's number, and the lines that it has to print and README.md has to show.
check_example() {
  number=$1
  shift
  block c "$number" > "example$number.c"
  compile "example$number.c"
  "out/example$number" > out/printed.txt 2>&1
  printf '%s\n' "$@" | diff - out/printed.txt
  block text "$number" | diff - out/printed.txt
}

block c 1 > example.c
block sh 1 > commands.sh

# It has to be a release. A plain build checks less, and passing `stet prove` doesn't mean that a
# release will pass.
release=$(grep '^stet release ' commands.sh)
sh -exc "$(sed "s/^stet release .*/& $*/" commands.sh)"

# The last command runs the example, which has to print what README.md shows, and nothing else.
sh -ec "$(tail -n 1 commands.sh)" > out/printed.txt 2>&1
block text 1 | diff - out/printed.txt

# It has to work again, over its own output.
sh -ec "$release"

check_example 1 'near: 3, far: 5'
check_example 2 'reserve 0: speed 2, 0.24 W, 0 below target' \
  'reserve 0.25: speed 3, 0.57 W, 0 below target'

compile hosts/c/fitter.c
out/fitter > out/sheet.txt
diff hosts/c/sheet.txt out/sheet.txt

# A pump that's fixed at speed 2's pressure gets the same sheet, with nothing about speeds.
out/fitter 35 > out/fixed.txt
sed -n '/^Radiator /,$p' hosts/c/sheet.txt | diff - out/fixed.txt

out/fitter 12 > out/weak.txt
test "$(sed -n 's/ is short by .*//p' out/weak.txt | paste -sd, -)" = \
  'Hall,Lounge,Front bedroom,Back bedroom,Loft'
grep -q '^Loft is short by 52 l/h' out/weak.txt
grep -q '^Loft limits the rest' out/weak.txt
grep -qx 'Its margin at the needed flows is -12\.2 kPa\.' out/weak.txt

out/fitter 30 > out/modest.txt
grep -q '^Loft limits the rest' out/modest.txt
grep -qx 'Its margin at the needed flows is 4\.6 kPa\.' out/modest.txt

out/fitter 60 > out/strong.txt
test "$(grep -c 'is short' out/strong.txt)" = 0
grep -qx 'Loft limits the rest, with 11\.2 kPa to spare\.' out/strong.txt

# The bypass is open at the needed flows.
grep -qx 'Its margin at the needed flows is 14\.8 kPa\.' out/strong.txt

out/fitter 1 > out/feeble.txt
grep -q '^Loft limits the rest' out/feeble.txt

# The needed flows take too many times this pump's pressure to be solved.
out/fitter 1e-15 > out/stopped.txt
grep -qx "Its margin at the needed flows couldn't be found\." out/stopped.txt

# The last of these is two arguments, so none is quoted.
for arguments in 0 -5 abc 12kPa '12 30'; do
  status=0
  out/fitter $arguments > out/refused.txt 2> out/usage.txt || status=$?
  test "$status" = 2
  test ! -s out/refused.txt
  echo 'Usage: fitter [PUMP_KPA]' | diff - out/usage.txt
done

compile hosts/c/tests.c
out/tests
