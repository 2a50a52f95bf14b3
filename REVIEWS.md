# Reviews

## 2027-01-07, at b7da08c
**No bug found.** All of this was tried on the built program:

- 2,000 random afternoons, played to their end against a separate model: counting words, who is
  credited with each opinion, the rarest memory, toasts, `who` and "them", the window after every line,
  and the puddle's last word.
- 300 drops of 2 to 25, each joined at once and in a random order, then asked for their story, about
  each feeling, and about each raindrop outside them. The 20 examples and 7 ticket cases match exactly.
- About 110 odd lines by hand, and 300 runs of random lines, with marks, contractions and bytes that
  aren't text. Nothing panicked. Lines of up to 4 MB took under 0.2 s.
- The ends of `--seed`, CRLF, no last newline, a folder as input, a full disk as output, replies through
  a pipe that stays open, and the program piped into itself.

### Gaps for the owner to decide
All are in afternoon 4.

1. **A place can still get several toasts,** though the ticket asks for one. `nudge ada bram cleo` and
   `nudge ada down` toast Ada and Cleo separately for the mill wheel, since they felt differently about
   it. All 300 farewells of the whole window had such a repeat, with about 22 toasts for 16 places. So
   a big farewell still drags. This is the open question in NOTES.md.
2. **A drop's own words can make `who` find the opposite.** Ada says that she "dared not look down", but
   `who dared not look down from the mill` finds those who never turned a mill wheel: Bram, Dot, Eli,
   Fern and Gus. `who never forgot the teeth` is reversed too. `who didn´t love the sea`, with ´, ‘ or a
   backtick for the apostrophe, isn't reversed, and finds those who loved it. The narrator does say back
   what was understood, but a `nudge them` after it can't be undone. (Commas, "no", "cannot" and "wasnt"
   are already decided, in the ticket.)
3. **A slip in a list of those who are asked silently drops the rest.** In
   `ask ada and brm and cleo about the sea` and `ask ada & bram about the sea`, Ada alone answers, with
   no label, and nothing says that the others weren't asked. `ask ada, bram about fear` gets Ada's
   answer about Bram.
4. **An everyday "well" is the place.** `ask ada well, did you love the sea?` gets "I never lay at the
   bottom of a well", and `who agrees with ada as well` finds nobody, where `who agrees with ada` finds
   three.
5. **Some signs beside `wait` or `quit` don't count as letters or digits.** `wait ½` lets time pass, and
   `quit é` quits if the é comes as Latin-1 and not UTF-8. Few players will meet this.

## 2027-01-07, second review, at 5e31146
**No bug found.** This looked where the review above didn't, again on the built program:

- Rare afternoons, sifted from 20,000: 133 in which every place is remembered, 308 in which the puddle
  has a tie at exactly half, 397 pairs with identical lives, and 50 groups of four or more with the same
  places. Each was merged and sent to the sill, and no story told a place twice. One of each kind was
  read by hand (afternoons 50241, 50058, 50123 and 50142), though just the end of the two big farewells.
- 1,000 afternoons against the build from before shared toasts (cdd0aa8), reaching the sill by waits and
  by `nudge them down`. 205 toasts were folded into earlier ones, and no other word changed.
- A real terminal: Ctrl-D at the start and in the middle of a line, Ctrl-C, stopping and resuming, and a
  resize signal. Twenty afternoons with no `--seed` replayed exactly from the number that they printed.
- An empty glass while it still rains, and "them" once all of them are on the sill.
- About 70 lines by hand, with the program's own labels typed back, names that are everyday words, arrow
  keys, combining marks and a byte order mark. Lists of 200,000 names, "them"s or parts of a `who` took
  at most about half a second.

### More gaps for the owner to decide
All are in afternoon 4, and each follows the rules in README.md and NOTES.md. The first two can't be undone.

6. **Two nudges on one line make one drop.** `nudge ada to bram and cleo to dot` reads as two pairs, but
   joins all four.
7. **`nudge them down` can take raindrops that `who` didn't warn of.** `who bath` finds Fern, and has no
   "A nudge would bring" sentence. `nudge them down` then takes Eli to the sill too, who was in the way.
8. **An opinion word that `who` doesn't know is passed over,** even where that turns the meaning round.
   `who hated the sea` finds the five who loved it, and Ada. `who didn't like the sea` finds only Dot, who
   was never there, and misses Ada, who "found it repetitive". `who loved neither the sea nor the cloud`
   finds those who loved the sea. The narrator does say back what was understood.
9. **`who of them` doesn't narrow a search.** After `who loved the sea`, `who of them was afraid` searches
   the whole glass, so Ada and Dot become part of "them", though neither loved the sea.
10. **The narrator's name for a drop can't always be typed back.** After `nudge a b c`,
    `ask Ada's drop of three` is refused, and `ask Ada's drop of three and Dot about fear` gets that
    drop's answer about Dot. The window's `(Ada+2)` works in that question.
11. **A name in passing takes over a question about a feeling.** `ask bram did you feel fear, bram?` gets
    Bram's life story, `ask everyone but ada about fear` gets answers about Ada, and
    `ask bram did you love it, was it a lark?` gets "Lark is still somewhere overhead."
