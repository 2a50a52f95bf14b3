# Notes

## Rules that must always hold
1. When a drop says all, most, half, both, neither, none or a number, that's exactly true of the
   raindrops inside it.
2. Merging never loses a memory or tells one twice, and never changes who had it or what they
   thought of it.
3. The same raindrops say the same things, whatever order they joined in.
4. A drop tells a shared experience in one sentence, with any disagreement side by side, and keeps
   its rarest memory for last.
5. Whatever reaches the sill says farewell, once, for everyone inside it and for nobody else.
6. Raindrops that have merged never come apart, and none vanishes from the glass except by the sill.
7. A drop never answers about a place that the question didn't name.
8. A question that names a place, in the singular or the plural, is answered about that place,
   whatever other words come with it. If it names several, the first counts. But a slip among those
   who are asked refuses a question, whatever its topic.
9. A line that's refused changes nothing, not even "them": no time passes, and the afternoon goes on.
10. A drop that's asked along with others says just what it would say if it were asked alone, and
    says it once.
11. `who` finds exactly the raindrops on the glass that fit, once each, however they have merged. It
    moves nothing, and passes no time.
12. `nudge them`, straight after `who`, leaves exactly those found and those it said would be brought
    in one drop.
13. "Them" is those that the last `who` found, less any on the sill. Only a `who` that isn't refused
    replaces them, and no landing or merge adds anybody.
14. Everyone inside a drop is named in exactly one of its toasts, and nobody else is. A raindrop that's
    alone speaks for itself, with no toast.
15. A nudge with more than one joining word never joins drops, unless it's a nudge down.

## Other rules
- Seven raindrops are on the glass at the start. Only `wait` passes time, and each lands two more.
- A raindrop has four memories: how it rose, how it drifted, how it fell, and one from long ago.
  They're complete when it lands.
- "Most" is more than half, and never everyone.
- The rarest memory is the one that the fewest inside the drop share. In a tie, it's the stranger
  place, and anything from long ago is stranger than today's journey.
- Any drops can be nudged together, however far apart. They meet at the lowest, and disturb no others.
- A nudge that names a raindrop that isn't on the glass moves nothing. Nor does one with a word that
  isn't understood, such as "ada+bram". Spaces or commas separate its names.
- A nudge that isn't understood gets "Nudge whom", however many joining words it has. Otherwise two of
  them get "One nudge at a time", even side by side or before the verb, and even if those named are one
  drop already.
- Just one name, or "them" alone, can be nudged down, so `nudge them and ada down` is refused.
- While it rains, a heavy drop slides two rows at each wait. A drop merges with any that it slides
  or lands on, and doesn't tell its story then unless it's asked.
- After the last raindrop lands, each wait sends the highest drop to the sill.
- At a question to the whole window, a drop speaks up if anyone inside remembers the place, has had
  the feeling, or has a place in common with the raindrop. They speak from the top row down, and from
  left to right.
- When all the rain is on the sill, the puddle tells the memory that the most share. In a tie, it's
  the more everyday place.
- A raindrop on the sill can be asked about, but can't be asked or nudged.
- The program ends when every raindrop is on the sill, at `quit`, or when its input ends. Drops that
  are still on the glass then give no farewell. Nothing is saved.
- "All" and "none" are for three or more, and a pair says "both" and "neither". "Of us" always means
  the whole drop. A bare number, as in "five loved the salt", replaces more than three names,
  except in a toast, which lists them all.
- Raindrops that one farewell remembers for the same place, with the same feeling, share a toast. It's
  the one that the first of them would get if none were shared, and sharing changes no other's wish.
- In a question, anything but a letter separates words, so "sea-salt" is two. What follows an
  apostrophe is ignored, so "the sea's" names the sea, but "o'clock" and "I'd" name nothing. That
  goes for whoever is asked too, as in `ask ada: did you love the sea?`.
- An initial is only a topic by itself, as in `ask ada about b`.
- Marks and little words such as "the" don't break a list of those who are asked, and it needs no
  commas. It ends at the last name that follows an "and", so `ask ada and bram cleo` is about Cleo.
- An "and" before the first name is passed over, so `ask and ada and brm` has a slip too.
- A question with no topic is refused for that, even if someone who is asked isn't on the glass. If
  the topic is overhead and someone who is asked is absent too, the reply is about the one who's asked.
- In a part of a `who`, agreeing and disagreeing are two of a kind, so the first counts. A second name
  is passed over, even if it's overhead, and so is "them".
- A reversed part doesn't find the raindrop that it names either, so Ada isn't among those
  `who never disagreed with ada`. One that has no place in common with her is.
- Marks and endings beside `who` are let pass as they are beside `ask`, as in `who's afraid?`.
- Beside `wait` and `quit`, a sign for a number is one that Unicode classes as a number. Symbols such as
  %, ∞ and 💯 are only marks.
