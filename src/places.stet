// The places that a raindrop can have been, and what it can have thought of them.
import ./english

// The parts of a life, in the order that a drop tells them.
pub type Chapter = rising | drifting | falling | long_ago

// A deed stands alone, and a verb goes before a place.
pub table Feeling | deed: Str                 | verb: Str {
  love            | "found something to love" | "loved"
  fear            | "took fright"             | "feared"
  boredom         | "got bored"               | "got bored of"
}

// The rows run from the everyday to the strange, which settles a tie for the rarest memory.
// `odds` is a place's weight within its chapter. Every deed and opinion has to read well after "I",
// "one of us" and "all of us", so they're in the past tense, and avoid "was" and "were".
pub table Place | chapter: Chapter | odds: Int | deed: Str {
  sea           | :rising          | 6         | "rose from the sea"
  marsh         | :rising          | 3         | "lifted off a marsh at dawn"
  laundry       | :rising          | 2         | "dried out of somebody's laundry"
  horse         | :rising          | 1         | "steamed off a horse"
  kettle        | :rising          | 1         | "escaped from a kettle"
  cloud         | :drifting        | 8         | "crossed the hills in a long grey cloud"
  storm         | :drifting        | 3         | "rode inside a storm"
  fog           | :drifting        | 1         | "wandered about in a fog"
  ice           | :drifting        | 1         | "spent a night as ice"
  clock         | :falling         | 5         | "fell past the church clock"
  oak           | :falling         | 3         | "dripped through an oak"
  crow          | :falling         | 3         | "bounced off a crow"
  umbrella      | :falling         | 1         | "slid off a red umbrella"
  rainbow       | :falling         | 1         | "did a turn in a rainbow"
  tea           | :long_ago        | 4         | "sat in a forgotten cup of tea"
  well          | :long_ago        | 4         | "lay at the bottom of a well"
  bath          | :long_ago        | 3         | "gave a baby its first bath"
  snowman       | :long_ago        | 3         | "held up the nose of a snowman"
  mill          | :long_ago        | 3         | "turned a mill wheel"
  cave          | :long_ago        | 2         | "hung from the roof of a cave"
  peach         | :long_ago        | 2         | "ripened inside a peach"
  painting      | :long_ago        | 2         | "played the sky in a child's painting"
  glacier       | :long_ago        | 2         | "waited nine thousand years in a glacier"
  whale         | :long_ago        | 2         | "shot out of the top of a whale"
  wedding       | :long_ago        | 1         | "ran down a cheek at a wedding"
  letter        | :long_ago        | 1         | "blurred the last word of a letter"
  dinosaur      | :long_ago        | 1         | "passed through a dinosaur"
  comet         | :long_ago        | 1         | "came to Earth on a comet"
}

pub spec fn Place.is_stranger_than(self, other: Place) -> Bool { Int(self) > Int(other) }

// Anything from long ago is stranger than today's journey, wherever a new row is put.
claim every past: Place, today: Place {
  if past.chapter == :long_ago and today.chapter != :long_ago { past.is_stranger_than(today) }
}

pub fn Place.opinion(self, feeling: Feeling) -> Str {
  (loving, fearful, bored) = opinions(self)
  match feeling {
    :love => loving
    :fear => fearful
    :boredom => bored
  }
}

table opinions(place: Place) -> (Str, Str, Str) {
  :sea      => ("loved the salt", "feared the dark underneath", "found it repetitive")
  :marsh    => ("adored the frogs", "dreaded the heron", "felt it led nowhere")
  :laundry  => ("loved the flapping", "lived in fear of the pegs", "tired of the socks")
  :horse    => ("loved the gallop", "clung on in terror", "yawned through the ploughing")
  :kettle   => ("sang on the way out", "screamed on the way out", "thought it would never boil")
  :cloud    => ("liked the company", "panicked in the crush", "thought it a kind of queue")
  :storm    => ("cheered the lightning", "hid from the thunder", "slept through it")
  :fog      => ("enjoyed being a mystery", "feared being lost", "saw nothing worth mentioning")
  :ice      => ("loved having corners", "feared never thawing", "found the stars overrated")
  :clock    => ("loved being on time", "jumped when it struck", "thought it slow")
  :oak      => ("lingered over every leaf", "dreaded every edge", "found the leaves much alike")
  :crow     => ("admired the feathers", "expected to be swallowed", "had met better birds")
  :umbrella => ("wanted another go", "shrieked at the brink", "would have preferred a hat")
  :rainbow  => ("loved being green", "got stage fright", "thought it a fuss about light")
  :tea      => ("liked going slowly cold", "feared the spoon", "got tired of waiting")
  :well     => ("believed in every wish", "flinched at the bucket", "saw enough coins for a lifetime")
  :bath     => ("loved the kicking", "dreaded the plughole", "found the duck poor company")
  :snowman  => ("felt needed", "dreaded the sun", "found it dull work")
  :mill     => ("took pride in the bread", "dared not look down", "felt it went in circles")
  :cave     => ("loved the echo", "feared the bats", "found the stalactite slow going")
  :peach    => ("had never felt so sweet", "lay listening for wasps", "thought August would never end")
  :painting => ("felt proud of the blue", "worried about the edges", "just watched the paint dry")
  :glacier  => ("cherished the quiet", "feared the creaking", "felt every minute")
  :whale    => ("never got over the view", "mistook it for the end", "had expected to go higher")
  :wedding  => ("felt honoured", "feared the handkerchief", "thought the speeches long")
  :letter   => ("thought it an improvement", "feared it had mattered", "had read better")
  :dinosaur => ("found her gentle", "never forgot the teeth", "got sick of ferns")
  :comet    => ("loved having a tail", "feared the landing", "found space mainly empty")
}

pub fn Place.is_named_by(self, word: Str) -> Bool { words_by_place[Int(self)].has(word) }

const words_by_place: List<List<Text>> = Place.all.map(place => words_for(place))

// "Fern" is a raindrop, and the others could turn up in any question.
const misleading_forms: List<Text> = ["fern", "leaves", "speech"]

fn words_for(place: Place) -> List<Text> {
  nouns = things(place) + [copy place.name]
  forms = nouns + nouns.flat_map(noun => english.plurals(noun))
  forms.filter(form => not misleading_forms.has(form))
}

// What a player may pick up on in a place's story, in the singular. These are chosen by hand, since
// a word that's in only one story may still turn up in any question ("first", "sky").
table things(place: Place) -> List<Text> {
  :sea      => ["salt"]
  :marsh    => ["frog", "heron"]
  :laundry  => ["peg", "sock"]
  :horse    => ["gallop"]
  :kettle   => []
  :cloud    => ["hill", "queue"]
  :storm    => ["lightning", "thunder"]
  :fog      => []
  :ice      => ["star"]
  :clock    => ["church"]
  :oak      => ["leaf"]
  :crow     => ["feather", "bird"]
  :umbrella => ["hat"]
  :rainbow  => []
  :tea      => ["cup", "spoon"]
  :well     => ["bucket", "coin"]
  :bath     => ["baby", "plughole", "duck"]
  :snowman  => ["nose"]
  :mill     => ["wheel", "bread"]
  :cave     => ["echo", "bat", "stalactite"]
  :peach    => ["wasp"]
  :painting => []
  :glacier  => []
  :whale    => []
  :wedding  => ["cheek", "handkerchief", "speech"]
  :letter   => []
  :dinosaur => ["tooth", "fern"]
  :comet    => ["tail"]
}
