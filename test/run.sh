#!/bin/sh
# Tries the built program on a real pipe and a real folder.
set -eu

printf 'P5 8 1 255 zzz00zzz' | "$PROGRAM" --out pages > listing
test "$(cat listing)" = '00:00:01 page-001-00.00.01.png'
test "$(ls -A pages)" = page-001-00.00.01.png

code=0
printf 'P6 65535 65535 255 z' | "$PROGRAM" --out other 2> error || code=$?
test "$code" = 1
test "$(cat error)" = "board-notes: frame 1: it's cut short"
test ! -e other

"$PROGRAM" --help | grep -q -- --settle

# The widest frame, the tallest, and 8K. Each is all noise, which is the most work.
for size in '65535 100' '100 65535' '7680 4320'; do
  set -- $size
  { printf 'P5 %s 255\n' "$size"; head -c $(($1 * $2)) /dev/urandom; } > frame
  cat frame frame frame frame | "$PROGRAM" --out "large-$1" > listing 2> error
  test "$(cat listing)" = '00:00:04 page-001-00.00.04.png'
done
