import ./raindrops { Name }
import ./samples { story_words }

fn phrases() -> List<Text> {
  var found: List<Text> = Feeling.all.map(feeling => copy feeling.deed)
  for place in Place.all {
    found.push(place.deed)
    for feeling in Feeling.all { found.push(place.opinion(feeling)) }
  }

  found
}

test "no phrase can be mistaken for another" {
  every_phrase = phrases()
  for phrase in every_phrase {
    expect every_phrase.count(other => other.contains(phrase)) == 1
  }
}

test "no phrase has a counting word of its own, or a verb that depends on the count" {
  banned = each("all", "most", "half", "both", "neither", "none", "one", "each", "was", "were")
  for phrase in phrases() { expect not phrase.words().has(banned) }
}

test "a thing is in its own place's story, and in no other" {
  for place in Place.all {
    for thing in things(place) {
      forms = forms_in_dictionary(thing)
      expect Place.all.filter(other => story_words(other).any(word => forms.has(word))) == [place]
    }
  }
}

test "a word that names a place names nothing else" {
  for place in Place.all {
    for word in words_for(place) {
      expect Place.all.filter(other => other.is_named_by(word)) == [place]
      expect Feeling.from_name(word) is none and Name.from_name(word) is none
    }
  }
}

// Each noun in the singular and the plural. It's written out by hand, so as to share no rule with
// the code.
const dictionary = """
  baby/babies bat/bats bath/baths bird/birds bread/breads bucket/buckets cave/caves cheek/cheeks
  church/churches clock/clocks cloud/clouds coin/coins comet/comets crow/crows cup/cups
  dinosaur/dinosaurs duck/ducks echo/echoes feather/feathers fern/ferns fog/fogs frog/frogs
  gallop/gallops glacier/glaciers handkerchief/handkerchiefs/handkerchieves hat/hats heron/herons
  hill/hills horse/horses ice/ices kettle/kettles laundry/laundries leaf/leaves letter/letters
  lightning/lightnings marsh/marshes mill/mills nose/noses oak/oaks painting/paintings
  peach/peaches peg/pegs plughole/plugholes queue/queues rainbow/rainbows salt/salts sea/seas
  snowman/snowmen sock/socks speech/speeches spoon/spoons stalactite/stalactites star/stars
  storm/storms tail/tails tea/teas thunder/thunders tooth/teeth umbrella/umbrellas wasp/wasps
  wedding/weddings well/wells whale/whales wheel/wheels
  """

fn forms_in_dictionary(noun: Str) -> List<Text> {
  entries = dictionary.words().map(entry => entry.split('/').map(form => copy form))
  entries.first_where(forms => forms.has(noun)) else panic("add {noun} to the dictionary")
}

test "a place's name and its things name it in the singular and the plural, with three exceptions" {
  for place in Place.all {
    for noun in things(place) + [copy place.name] {
      for word in forms_in_dictionary(noun) {
        named = Place.all.filter(other => other.is_named_by(word))
        expect named == if word is "fern" | "leaves" | "speech" { [] } else { [place] }
      }
    }
  }
}
