#!/bin/sh
# Tries the built program on a real pipe and a real folder.
set -eu

printf 'P5 8 1 255 zzz00zzz' | "$PROGRAM" --out pages > listing
test "$(cat listing)" = '00:00:01 page-001-00.00.01.png'
test "$(ls -A pages)" = page-001-00.00.01.png

code=0
printf 'P6 65535 65535 255 z' | "$PROGRAM" --out other 2> error || code=$?
test "$code" = 1
test "$(cat error)" = "board-notes: frame 1: it's cut short"
test ! -e other

"$PROGRAM" --help | grep -q -- --settle

# The widest frame, the tallest, and 8K. Each is all noise, which is the most work.
for size in '65535 100' '100 65535' '7680 4320'; do
  set -- $size
  { printf 'P5 %s 255\n' "$size"; head -c $(($1 * $2)) /dev/urandom; } > frame
  cat frame frame frame frame | "$PROGRAM" --out "large-$1" > listing 2> error
  test "$(cat listing)" = '00:00:04 page-001-00.00.04.png'

  # Noise isn't taken for writing, so a timed page needs dots.
  { printf 'P5 %s 255\n' "$size"; tail -c $(($1 * $2)) frame | LC_ALL=C tr '\002-\377' '[z*]'; } > dots
  cat dots dots dots dots | "$PROGRAM" --out "timed-$1" --every 1s > listing
  test "$(cat listing)" = '00:00:03 page-001-00.00.03.png'
done

# Threads, a pipe and a file all give the same pages, for a video that ends partway through a frame.
{
  echo 'YUV4MPEG2 W1921 H1081 F1:3 C420jpeg'
  for start in 1 1 5000000 5000000 9000000; do
    echo FRAME
    tail -c +$start frame | head -c $((1921 * 1081 + 2 * 961 * 541)) | LC_ALL=C tr '\002-\377' '[z*]'
  done
  printf 'FRAME\nzzz'
} > video
STET_CORES=1 "$PROGRAM" video --out alone > expected 2>&1 || echo "exit $?" >> expected
cat video | STET_CORES=4 "$PROGRAM" --out threads > listing 2>&1 || echo "exit $?" >> listing
test "$(cat expected)" = "00:00:06 page-001-00.00.06.png
00:00:12 page-002-00.00.12.png
00:00:15 page-003-00.00.15.png
board-notes: frame 6: it's cut short
exit 1"
cmp expected listing
diff -r alone threads
