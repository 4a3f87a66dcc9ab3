#!/bin/sh
# Plays the built program, $PROGRAM, through a whole week.
set -eu

expect_text() {
  tr '\n' ' ' < "$1" | grep -qF -- "$2" || { echo "expected '$2' in $1"; exit 1; }
}

rest_of_week() {
  printf '%s\n' leave 'put ticket back' 'wind watch' leave 'put ticket back' \
    leave leave leave leave 'read note' leave
}

# What's printed from Tuesday on.
responses() { sed -n '/^--- Tuesday ---$/,$p' "$1"; }

{
  printf '%s\n' 'set the torn ticket beside the telephone' 'stand the photograph up'
  rest_of_week
} | "$PROGRAM" > plain
expect_text plain 'I thought you were saying, "Ring, and say which boat."'
expect_text plain 'he came over on the early one'
expect_text plain 'THE END'

# A Monday of dithering, cleaning, bad bytes and a very long line, which ends with the same room.
{
  printf '%s\n' clean 'stand photo up'
  yes 'put watch in bin
put watch back' | head -n 20000
  printf '\377\000\033[2J\n'
  head -c 5000000 /dev/zero | tr '\0' x
  printf '\n%s\n' 'put ticket by phone'
  rest_of_week
} | "$PROGRAM" > fussy
responses plain > expected
responses fussy | diff expected -

# A very long line that gets "Where?" can still be answered after many blank ones.
{
  printf 'throw watch '
  yes 'from the tray onto the sofa' | head -n 180000 | tr '\n' ' '
  yes '' | head -n 20000
  echo 'on the desk'
} | "$PROGRAM" > asked
expect_text asked 'Where?'
expect_text asked 'You put the watch on the desk'

# All three questions are answered, the first after much dithering and by a very long line.
{
  printf '%s\n' 'leave flower on pillow' leave
  yes 'throw pawn in bin
put pawn back' | head -n 20000
  printf 'put pawn '
  yes 'not by the phone' | head -n 180000 | tr '\n' ' '
  printf '%s\n' 'on the desk' 'take boat' leave 'put pawn on pillow' leave 'take orange' leave \
    'put pawn in drawer' leave leave leave
} | "$PROGRAM" > answered
expect_text answered 'to be there when the post comes'
expect_text answered 'With love'
expect_text answered 'In April'

# Very long lines that could be taken for slights. The words that matter come last.
long_line() {
  printf '%s ' "$1"
  yes 'very' | head -n 1000000 | tr '\n' ' '
  echo "$2"
}

{
  printf '%s\n' 'leave flower on sill' leave
  long_line 'take a' 'close look at the flower'
  long_line 'throw away the' 'old crumbs beside the flower'
  long_line 'tidy the' 'old crumbs round the flower'
  echo 'throw it away'
  long_line 'put the' 'small flower and the shell together'
  echo leave
} | "$PROGRAM" > harmless
expect_text harmless 'A sprig of sea pink'
expect_text harmless 'You put the shell beside the telephone, with the flower.'
expect_text harmless 'She has slept in the very middle of the bed'
