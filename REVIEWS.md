# Reviews

## 2027-01-07, at b7da08c
**No bug found.** All of this was tried on the built program:

- 2,000 random afternoons, played to their end against a separate model: counting words, who is
  credited with each opinion, the rarest memory, toasts, `who` and "them", the window after every line,
  and the puddle's last word.
- 300 drops of 2 to 25, each joined at once and in a random order, then asked for their story, about
  each feeling, and about each raindrop outside them. The 20 examples and 7 ticket cases match exactly.
- About 110 odd lines by hand, and 300 runs of random lines, with marks, contractions and bytes that
  aren't text. Nothing panicked. Lines of up to 4 MB took under 0.2 s.
- The ends of `--seed`, CRLF, no last newline, a folder as input, a full disk as output, replies through
  a pipe that stays open, and the program piped into itself.

### Gaps for the owner to decide
All are in afternoon 4.

1. **A place can still get several toasts,** though the ticket asks for one. `nudge ada bram cleo` and
   `nudge ada down` toast Ada and Cleo separately for the mill wheel, since they felt differently about
   it. All 300 farewells of the whole window had such a repeat, with about 22 toasts for 16 places. So
   a big farewell still drags. This is the open question in NOTES.md.
2. **A drop's own words can make `who` find the opposite.** Ada says that she "dared not look down", but
   `who dared not look down from the mill` finds those who never turned a mill wheel: Bram, Dot, Eli,
   Fern and Gus. `who never forgot the teeth` is reversed too. `who didn´t love the sea`, with ´, ‘ or a
   backtick for the apostrophe, isn't reversed, and finds those who loved it. The narrator does say back
   what was understood, but a `nudge them` after it can't be undone. (Commas, "no", "cannot" and "wasnt"
   are already decided, in the ticket.)
3. **A slip in a list of those who are asked silently drops the rest.** In
   `ask ada and brm and cleo about the sea` and `ask ada & bram about the sea`, Ada alone answers, with
   no label, and nothing says that the others weren't asked. `ask ada, bram about fear` gets Ada's
   answer about Bram.
4. **An everyday "well" is the place.** `ask ada well, did you love the sea?` gets "I never lay at the
   bottom of a well", and `who agrees with ada as well` finds nobody, where `who agrees with ada` finds
   three.
5. **Some signs beside `wait` or `quit` don't count as letters or digits.** `wait ½` lets time pass, and
   `quit é` quits if the é comes as Latin-1 and not UTF-8. Few players will meet this.
