# Notes

## Rules that must always hold
1. When a drop says all, most, half, both, neither, none or a number, that's exactly true of the
   raindrops inside it.
2. Merging never loses a memory or tells one twice, and never changes who had it or what they
   thought of it. Raindrops that have merged never come apart.
3. The same raindrops say the same things, whatever order they joined in.
4. A drop tells a shared experience in one sentence, with any disagreement side by side, and keeps
   its rarest memory for last.
5. A drop leaves the glass only by the sill, where it says farewell once. Everyone inside it is named
   in exactly one toast, and nobody else is. A raindrop that's alone speaks for itself, with no toast.
6. A question that names a place, in the singular or the plural, is answered about the first that it
   names, whatever other words come with it. No question is answered about a place that it didn't
   name. But a slip among those who are asked refuses a question, whatever its topic.
7. A drop that's asked along with others says just what it would say if it were asked alone, and
   says it once.
8. A line that's refused changes nothing, not even "them": no time passes, and the afternoon goes on.
9. `who` finds exactly the raindrops on the glass that fit, once each, however they have merged. It
   moves nothing, and passes no time.
10. "Them" is those that the last `who` found, less any on the sill. No landing or merge adds anybody.
11. `nudge them`, straight after `who`, leaves exactly those found and those it said would be brought
    in one drop.
12. A nudge with more than one joining word never joins drops, unless it's a nudge down.

## Other rules
### The afternoon
- Seven raindrops are on the glass at the start. Only `wait` passes time, and each lands two more.
- A raindrop has four memories: how it rose, how it drifted, how it fell, and one from long ago.
  They're complete when it lands.
- While it rains, a heavy drop slides two rows at each wait. A drop merges with any that it slides
  or lands on, and doesn't tell its story then unless it's asked.
- After the last raindrop lands, each wait sends the highest drop to the sill.
- If several memories tie for the puddle's last word, it tells of the more everyday place.
- The program ends when its input does. Then, as at `quit`, drops that are still on the glass give
  no farewell. Nothing is saved.

### What drops say
- "Most" is more than half, and never everyone. "All" and "none" are for three or more, and a pair
  says "both" and "neither". "Of us" always means the whole drop.
- Outside a toast, a bare number replaces more than three names where opinions are set side by side,
  as in "five loved the salt".
- A shared toast has the wish that the first in it would get if none were shared, and sharing changes
  no other's wish.

### Questions
- At a question to the whole window, a drop speaks up if anyone inside remembers the place, has had
  the feeling, or has a place in common with the raindrop. They speak from the top row down, and from
  left to right.
- A raindrop on the sill can be asked about.
- Anything but a letter separates words, so "sea-salt" is two. What follows an apostrophe is ignored,
  so "the sea's" names the sea, but "o'clock" and "I'd" name nothing. That goes for whoever is asked
  too, as in `ask ada: did you love the sea?`.
- An initial is only a topic by itself, as in `ask ada about b`.
- Marks and little words such as "the" don't break a list of those who are asked, and it needs no
  commas. So `ask ada bram and cleo` asks all three.
- An "and" before the first name is passed over, so `ask and ada and brm` has a slip too.
- A question with no topic is refused for that, even if someone who is asked isn't on the glass. If
  the topic is overhead and someone who is asked is absent too, the reply is about the one who's asked.

### Who
- In a part of a `who`, agreeing and disagreeing are two of a kind, so the first counts. A second name
  is passed over, even if it's overhead, and so is "them".
- A reversed part doesn't find the raindrop that it names either, so Ada isn't among those
  `who never disagreed with ada`. One that has no place in common with her is.
- Marks and endings beside `who` are let pass as they are beside `ask`, as in `who's afraid?`.

### Nudges
- Any drops can be nudged together, however far apart. They meet at the lowest, and disturb no others.
- A nudge that names a raindrop that isn't on the glass moves nothing. Nor does one with a word that
  isn't understood, such as "ada+bram". Spaces or commas separate its names.
- A nudge that isn't understood gets "Nudge whom", however many joining words it has. Otherwise two of
  them get "One nudge at a time", even side by side or before the verb, and even if those named are one
  drop already.
- Just one name, or "them" alone, can be nudged down, so `nudge them and ada down` is refused.

### Wait and quit
- Beside `wait` and `quit`, a sign for a number is one that Unicode classes as a number. Symbols such as
  %, ∞ and 💯 are only marks.
