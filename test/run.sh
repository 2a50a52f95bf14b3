#!/bin/sh
# Plays the built program, $PROGRAM. It runs in an empty folder.
set -eu

expect_text() {
  grep -qF -- "$2" "$1" || { echo "expected '$2' in $1, but got: $(cat "$1")"; exit 1; }
}

printf 'ask ada\r\nnudge ada to bram\nquit\n' | "$PROGRAM" --seed 1 > out
expect_text out 'I am Ada.'
expect_text out 'We are Ada and Bram.'
expect_text out 'You draw the curtain.'

# A huge line, bytes that aren't text, and a last line with no newline.
{ yes rain | head -n 1000000 | tr '\n' ' '; printf '\n\377\000\033\nask bram'; } | "$PROGRAM" > out
expect_text out 'The rain patters on.'
expect_text out 'I am Bram.'
