# When Raindrops Say We

This is a quiet toy for a wet afternoon, which you play by typing in a terminal. Raindrops land on
your window, and each remembers where it has been and what it thought of it. You question them and
nudge them together, and hear their separate memories become one voice that says "all of us", "most
of us" or "one of us". Whatever reaches the sill says farewell. There is nothing to win, and no hurry.

## How to play
Build the toy, and start it:

```sh
stet build
tmp/main --seed 4
```

The number chooses an afternoon, and the same number always brings the same rain. Leave out `--seed 4`
to get a new one. Afternoon 4 begins like this:

```text
WHEN RAINDROPS SAY WE

It is wet afternoon number 4, and you have nowhere to be. The drops on the
window look as if they have come a long way.

  .---------------------------------------------------------------.
  |                                              (Bram)           |
  |          (Cleo)                               (Gus)           |
  |  (Dot)                                                (Fern)  |
  |                                      (Ada)             (Eli)  |
  |                                                               |
  |                                                               |
  |                                                               |
  |                                                               |
=====================================================================

Try: ask ada    then: nudge ada to bram    or: help
```

Each name is a raindrop, and the double line is the sill. There is no prompt, so just type a line and
press Enter. Begin with a question, by typing `ask ada about the sea`:

```text
    I rose from the sea, and found it repetitive.
```

Others may have felt differently. Join her with two of them, by typing `nudge ada bram cleo`:

```text
Ada, Bram and Cleo tremble, touch, and are one drop. It clears its throat.

    We are Ada, Bram and Cleo.

    All of us rose from the sea: Bram and Cleo loved the salt, but Ada found
    it repetitive.

    All of us crossed the hills in a long grey cloud: Ada and Bram thought
    it a kind of queue, but Cleo panicked in the crush.

    Most of us fell past the church clock: Cleo loved being on time, but Ada
    jumped when it struck. Only Bram dripped through an oak, and dreaded
    every edge.

    Most of us once turned a mill wheel: Cleo took pride in the bread, but
    Ada dared not look down.

    And there is this, which we have been saving. One of us, Bram, once
    waited nine thousand years in a glacier, and cherished the quiet.
```

When you have heard enough, send their drop to the sill, by typing `nudge ada down`:

```text
Ada's drop of three runs down the glass, and reaches the sill.

    So this is the sill. All of us made it, and there is just time to say a
    few words.

    For Ada, who once turned a mill wheel, and dared not look down: it is
    over now.

    For Bram, who once waited nine thousand years in a glacier, and
    cherished the quiet: may it happen again.

    For Cleo, who once turned a mill wheel, and took pride in the bread: you
    had the right idea.

    Most of us found something to love. All of us took fright. Most of us
    got bored. None of us ever slid off a red umbrella. Next time, perhaps.

    We met on a window, and it was long enough. Goodbye.
```

Four raindrops are still on the glass, and more will land when you type `wait`, until twenty-six have
come. Once they have all reached the sill, the puddle has the last word. You can leave sooner by typing
`quit`.

Here is all that you can do. A drop answers to any name inside it, or just the initial, as in
`nudge a b c`.

| Type | To |
|-|-|
| `look` | see the window. `(Ada+2)` is Ada and two others |
| `ask ada` | hear a drop's life story |
| `ask ada about the sea` | ask about a place, a feeling (`fear`) or another raindrop (`bram`) |
| `ask ada and bram about fear` | put a question to several drops |
| `ask about the sea` | put a question to the whole window |
| `topics` | see what there is to ask about |
| `who loved the sea` | find the raindrops that fit a description |
| `ask them`, `nudge them` | question those that you found, or join their drops |
| `nudge ada to bram` | join two drops, or more |
| `nudge ada down` | send a drop to the sill, with any that are in its way |
| `wait`, or just Enter | let more rain land, and drops of three or more slide |
| `help` | see a list like this one |
| `quit` | draw the curtain, and leave |

## What's proved
Stet's compiler proves the rules below for every afternoon, where a test only tries some. In short, a
drop chooses a counting word that's exactly true, merging loses and doubles nothing, and the order of
joining makes no difference.

The proofs cover what happens on the glass, and which facts a drop chooses to tell. Reading what you
type, and putting those facts into words, are only tested, except where a rule below says more.

**Counting**
- The choice of all, most, half, both, neither, none or a number fits the count of raindrops exactly.
- For a place, the count is of those who remember it. Each opinion is credited to exactly those who
  hold it.
- For a feeling, the count is of those who ever had it, each counted once. Here the sentence itself is
  proved to say all, most, half, both, neither or none exactly when that's true.

**Merging**
- A merged drop holds just the raindrops that the two held, with none lost or doubled.
- No landing, merge or slide changes a memory, splits a drop or brings one back from the sill.
- The same raindrops make the very same drop, whatever order they joined in.

**Stories and farewells**
- The places chosen for a life story are just those that the drop remembers, once each, with the rarest
  last. The rarest is the one that the fewest inside share. In a tie it's the stranger, which is the
  later in src/places.stet. Anything from long ago is stranger than today's journey.
- A merged drop's toasts name everyone inside it exactly once, and nobody else. Each toast gets a
  paragraph of the farewell.
- Each raindrop is remembered for the rarest of its own memories, with the feeling that it had there.
  No two toasts in a farewell are for the same place and feeling.
- When a drop slides off the glass, exactly its raindrops are counted as reaching the sill. That they
  then get one farewell is only tested.
- The puddle's last word is made as soon as all the rain is on the sill, and never sooner. It tells the
  memory that the most raindrops share, with a counting word that fits.
- Before then, no command but `quit` ends the afternoon.

**Who and them**
- `who` finds exactly the raindrops on the glass that fit every part of the description, once each,
  however they have merged. Those that a nudge would bring are exactly the others in their drops.
- `who` moves nothing. A description that's understood is refused only for a name that's overhead.
- "Them" is then those who were found. After any other command it has gained nobody, and has lost just
  those on the sill.
- If "them" stands for anybody, `nudge them` leaves one drop of exactly them and those that a nudge
  would bring.

**Refusals**
- A line that's refused changes nothing, not even "them". No time passes, and the afternoon goes on.
- Once it's split into words, a line with more than one joining word is never taken for a nudge that
  joins drops, though it may be a nudge down. No command but a nudge or a wait moves or joins any.
  Which refusal it gets, and that other mistaken nudges are refused, are only tested.

**Questions,** once the line is split into words, less little ones such as "the"
- Only a line that begins with `ask` or `interview`, leaving aside any "and", is taken for a question.
- The word after that verb says who is asked. If it begins a list of names, the list runs to the last
  name that follows an "and", and never past a word that isn't a name. "Them" counts as a name.
- A question with a slip is refused with "Ask whom?", whatever its topic.
- The topic is sought in all the words after those who are asked. If any of them names a place, the
  topic is the first such place. It's never a place that none of them names.
- If you name the drops to ask, and give a topic, each answers once about that topic, in the order first
  named. Being asked with others only adds a label. Life stories are told once for each drop too.
- Such a question is refused only if it has a slip, if one of those asked isn't on the glass, if "them"
  is nobody, or if it's about a raindrop that hasn't landed. Then nobody answers.
- At a question to the whole window, each drop that knows of the topic answers once, for itself, and
  no other does.
- An answer about a place or a feeling opens with that drop's sentence for that place or feeling.

## What's only tested
- **Turning those facts into sentences,** including that a life story tells each place once and the rarest
  last, the spelling of numbers, what follows an answer's first sentence, and the words of an answer
  about a raindrop. src/listener.tests reads the words back and checks them against the raindrops, for
  drops of every size.
- **The rest of a toast:** its words, its position, its wish and the order of its names. They're checked
  against a plain model, for drops of every size.
- **The rest of a question:** splitting it into words, reading "&" and apostrophes, dropping its marks
  and its little words, which words stand for which place or raindrop, including plurals, that each
  thing belongs to one story, putting a raindrop before a feeling, when a life story is told, and the
  order in which the whole window speaks up.
- **The rest of who and them:** reading a description, including its opinion words, the narrator's
  reply, alphabetical order, which refusal comes first, and `nudge them down`. Generated descriptions
  are checked against a plain model, and "them" against typing the names by hand.
- **The play:** reading other commands, including that `wait` and `quit` have to stand alone, which
  drops other nudges move, the weather, the narrator, the drawing, that an answer or the puddle's last
  word is printed once it's made, that the right raindrops speak after a merge or at the sill, and that
  each gets one farewell. Generated afternoons are questioned, nudged and played to their end against
  plain models, and test/run.sh merges all twenty-six in the built program.

Indexes, ranges and preconditions that the compiler can't prove are checked at run time. The proofs
are about calls that return, and don't say that those checks always pass.

To run all of the checks, use `stet prove --thorough` and then `stet test --thorough --scripts`.

## The finer rules, and their limits
You don't need any of this to play, but it may explain a reply that surprises you.

### Asking questions
You can ask in your own words, as in `ask ada did you love the sea?`. One rule finds the topic, for a
drop or for the whole window:

- The topic is a place if the question names one, else a raindrop, else a feeling. Of two of a kind,
  the first counts.
- A place is named by its name in `topics`, or by a thing that's peculiar to its story, such as salt,
  church, frogs, lightning or queue. src/places.stet lists them. Verbs and everyday words name
  nothing, and "fear" is always the feeling.
- The singular and the plural both name a place, as in clouds, snowmen, frog and tooth. But "Fern" is
  the raindrop, and "leaves" and "speech" name nothing. Feelings and raindrops have no plurals.
- A question to one drop that has no topic gets its life story if it has the word "where". Any other
  question with no topic is refused.

The limit is that a drop spots words, and doesn't understand English. "Did you sleep well?" is about
the well, and "anything but the sea" is about the sea. A feeling has to be spelled as it's listed, so
"afraid", "bored" and "like" name nothing, except after `who`.

#### Asking several drops
Names or initials that come straight after the verb, with "and" before the last, are all asked, as in
`ask ada and bram`, `ask ada, bram and cleo` or `ask a and b and c`. In `ask ada bram` and
`ask ada about bram and cleo`, Ada alone is asked, about Bram.

- The topic is found in the words after those names. Each drop answers once, under its label, in the
  order first named, even if it knows nothing of the topic.
- If nothing follows the names, or there's "where" and no topic, each tells its life story, with no
  label. Any other question with no topic is refused.
- If all the names are in one drop, it replies as if it were asked alone.
- If one of those asked isn't on the glass, nobody answers, and the narrator says where the first such
  raindrop is.
- When a question begins with a name, an initial or "them", take its first word that's none of those,
  nor "and". It's a *slip* if it comes straight after "and", or straight before "and" and one of those.
  Marks and little words such as "the" are passed over.
- A slip gets "Ask whom?" before any other refusal, and nobody answers, whatever the topic. So
  `ask ada and brm about the sea`, `ask ada, brm and cleo` and even `ask ada and the sea` are refused.

The limit is that other slips go unnoticed. At `ask ada, brm, cleo and dot about the sea`, Ada alone
answers.

### Finding who felt alike
`who` finds the raindrops on the glass that fit a description, each by its own memories, even inside a
merged drop. It moves nothing, and passes no time. In afternoon 4, after `nudge ada bram cleo`,
`who loved the sea and never got bored` gets:

    You look for those who loved the sea and never got bored, and find Cleo. A
    nudge would bring Ada and Bram too.

"And" or "but" divides a description into parts, and a raindrop has to fit them all.

| A part has just | As in | A raindrop fits if it |
|-|-|-|
| a place | `who turned a mill wheel` | remembers it |
| a feeling | `who was afraid` | had it anywhere |
| both | `who loved the sea` | had that feeling there |
| agree, agrees or agreed, and a name | `who agrees with ada` | felt as Ada did about some place that both remember |
| disagree, disagrees or disagreed, and a name | `who disagrees with ada` | felt differently about some such place |

- The last two may also have a place, which alone then counts: `who agrees with ada about the sea`.
  Ada is never found herself. She may be on the sill, but not overhead.
- "Not", "never" or a word that ends in "n't" reverses its own part, once.
- Words are spotted as in a question: others are passed over, and of two of a kind the first counts.
  Initials don't count. "Loves", "loved", "fears", "feared", "afraid", "fright" and "bored" name
  their feelings here. Like, enjoy and adore mean love, as do their forms in -s and -ed.
- Hate and dislike, their forms in -s and -ed, "neither" and "nor" refuse the line, wherever they
  stand in the description.
- Any other part, even an empty one, refuses the line.

The limit is that parts borrow nothing from each other. `who loved the sea and the cloud` finds those
who loved the sea and remember the cloud, whatever they thought of it. For love of both, type
`who loved the sea and loved the cloud`. A comma or an "or" divides nothing. Other opinion words are
still passed over, so `who loathed the sea` finds all who remember it. And "like" is always love, so
`who agrees with a drop like bram` is refused. The narrator always says back what was understood.

#### Them
"Them" stands for the names that the last `who` found, alphabetically, less any that are now on the
sill. Later landings and merges add nobody. The next `who` that isn't refused replaces them, even if it
finds nobody.

- It goes wherever a name is asked or nudged, as in `ask them about fear`, `ask dot and them` or
  `nudge them to ada`. It's never a topic.
- `nudge them` joins their drops.
- `nudge them down` sends each of their drops to the sill in turn, lowest first and then from left to
  right.
- If it stands for nobody, the line is refused, as it would be for a name that isn't on the glass.

### Nudges
Joining can't be undone, so a nudge that would join drops is refused if it has more than one joining
word: to, into, toward, towards or with. That comes before any refusal for an absent name.
`nudge ada to bram and cleo to dot` and `nudge ada to bram to cleo` are refused, but
`nudge ada and bram to cleo` joins all three. A nudge down may have any number.

### Wait and quit
`wait` (or `w`) and `quit` (or `exit`) can't be undone, so they act only if no other letter or digit
is on the line. `Quit!` quits, but `quit it, ada` and `wait 5` are refused. Any sign for a number, such
as ½, ² or Ⅳ, and any byte that isn't UTF-8, counts as a letter or digit does.

### Ampersands and apostrophes
After the verb of a question, a `who` or a nudge, "&" is the word "and", with or without spaces, as in
`nudge ada&bram`. In a question or a description, ’, ´, ‘, ʼ and the backtick are all apostrophes.

The limit is that the odd apostrophes must arrive as UTF-8. A ´ that arrives as Latin-1 is only a mark,
so `who didn´t love the sea` then loses its "not", and finds those who loved it.

### Farewells
At the sill, a merged drop toasts everyone inside it, each for the rarest of its own memories.
Raindrops that are remembered for the same place, and felt the same about it, share one toast. In
afternoon 7, `nudge ada bram dot gus` and then `nudge ada down` gets, among others:

    For Ada and Dot, who once sat in a forgotten cup of tea, and liked going
    slowly cold: we can almost remember it ourselves.

A shared toast lists all of its names alphabetically, and comes at the first one's turn. Those who felt
differently about the place don't share, since a toast says what they thought of it, so a place can have
up to three. Nor do drops share if they reach the sill separately.

## Where the code is
src/commands.stet reads a line, and src/afternoon.stet carries it out. Each has a folder of the same
name, with a file for each subject, and that subject's tests beside it. src/window.stet knows where
the raindrops are, and src/facts.stet works out what those in a drop share. src/voice.stet,
src/interview.stet and src/farewell.stet put that into words.
