#!/bin/sh
# Plays the built program, $PROGRAM. It runs in an empty folder.
set -eu

expect_text() {
  grep -qF -- "$2" "$1" || { echo "expected '$2' in $1, but got: $(cat "$1")"; exit 1; }
}

printf 'ask ada\r\nnudge ada to bram\nquit\n' | "$PROGRAM" --seed 1 > out
expect_text out 'I am Ada.'
expect_text out 'We are Ada and Bram.'
expect_text out 'You draw the curtain.'

# A huge line, bytes that aren't text, and a last line with no newline.
{ yes rain | head -n 1000000 | tr '\n' ' '; printf '\n\377\000\033\nask bram'; } | "$PROGRAM" > out
expect_text out 'The rain patters on.'
expect_text out 'I am Bram.'

# A huge question, whose place comes last.
{ printf 'ask ada '; yes 'did bram love' | head -n 100000 | tr '\n' ' '; echo 'the salt?'; } |
  "$PROGRAM" --seed 4 > out
expect_text out 'I rose from the sea, and found it repetitive.'

# A huge list of names, in which each drop answers once, and a huge remark that doesn't quit.
{
  printf 'quit '; yes '...' | head -n 100000 | tr '\n' ' '; echo 'it'
  printf 'ask '; yes 'bram, a and' | head -n 100000 | tr '\n' ' '; echo 'cleo about the seas'
} | "$PROGRAM" --seed 4 > out
expect_text out 'To draw the curtain, type quit by itself.'
[ "$(grep 'I rose from the sea' out | cut -d: -f1 | tr -d ' \n')" = BramAdaCleo ]

# A huge description, and a huge list of those that it found.
{
  printf 'who '; yes 'agrees with ada but' | head -n 100000 | tr '\n' ' '; echo "wasn't afraid"
  printf 'ask '; yes 'them and' | head -n 100000 | tr '\n' ' '; echo 'cleo about the sea'
} | "$PROGRAM" --seed 4 > out
tr '\n' ' ' < out > unwrapped
expect_text unwrapped 'agreed with Ada and never took fright, and find Fern.'
[ "$(grep 'I rose from the sea' out | cut -d: -f1 | tr -d ' \n')" = FernCleo ]

# Huge lines that are refused for their last words, and a Latin-1 letter beside quit.
{
  printf 'nudge to '; yes 'a&b&' | head -n 100000 | tr -d '\n'; echo 'cleo to dot'
  printf 'ask '; yes 'a&b&' | head -n 100000 | tr -d '\n'; echo 'brm about the sea'
  printf 'who '; yes 'didn´t like the sea &' | head -n 100000 | tr -d '\n'; echo 'hated the mill'
  printf 'quit \351\nask ada\n'
} | "$PROGRAM" --seed 4 > out
expect_text out 'One nudge at a time.'
expect_text out 'Ask whom?'
expect_text out 'Who what?'
expect_text out 'To draw the curtain, type quit by itself.'
expect_text out 'I am Ada.'

# The largest drop there can be: all of the afternoon's rain.
{
  yes wait | head -n 10
  echo 'nudge a b c d e f g h i j k l m n o p q r s t u v w x y z'
  printf 'look\nhelp\ntopics\nask zed about love\nask about zed\nnudge zed down\nask ada\n'
} | "$PROGRAM" --seed 1 > out
expect_text out '(Ada+25)'
expect_text out 'The glass is clear'

# Each of the twenty-six is named once. Between them, they are remembered for 23 different things.
tr -s '\n ' ' ' < out | grep -o 'For [A-Z][^:]*, who ' | cut -c5- > toasts
[ "$(grep -o '[A-Z]' toasts | sort | tr -d '\n')" = ABCDEFGHIJKLMNOPQRSTUVWXYZ ]
[ "$(wc -l < toasts)" -eq 23 ]
[ "$(awk 'length > 76' out)" = '' ]

# The afternoon ended by itself, before the last line was read.
if grep -q 'has said goodbye' out; then exit 1; fi
