// Puts a drop's facts into words. A speech is a list of paragraphs, and depends on nothing but the
// raindrops inside the drop.
import ./english
import ./facts { Camp, Fact }
import ./places { Feeling, Place }
import ./raindrops { Name, Raindrop }

// A camp that's larger than this is counted, and not named.
const max_named = 3

pub fn roll_call(names: [Name]) -> Text { english.listed(names.map(name => name.title())) }

pub fn names_of(members: [Raindrop]) -> List<Name> { members.map(member => member.name) }

pub fn autobiography(members: [Raindrop]) -> List<Text> {
  require members.size > 0

  order = facts.outline(members)
  ending = sentence(facts.recall(members, order[order.size - 1]))
  var chapters = List<Text>()
  for chapter in order[..order.size - 1].chunks_by(place => place.chapter) {
    chapters.push(paragraph(members, chapter))
  }

  names = roll_call(names_of(members))
  if members.size == 1 { return [(["I am {names}."] + chapters + [ending]).join(" ")] }
  ["We are {names}."] + chapters + ["And there is this, which we have been saving. {ending}"]
}

fn paragraph(members: [Raindrop], chapter: [Place]) -> Text {
  told = chapter.map(place => facts.recall(members, place))
  if members.size == 2 and told is [first, second] and separate_ways(first, second) is some(text) {
    return text
  }

  var sentences = List<Text>()
  for turn, fact in told { sentences.push(sentence(fact, turn)) }
  sentences.join(" ")
}

// Tells a chapter that the two raindrops of a pair spent apart, or returns none if they didn't.
fn separate_ways(first: Fact, second: Fact) -> Text? {
  (name, life) = try lone_memory(first)
  (other_name, other_life) = try lone_memory(second)
  if name == other_name { return none }

  (one, other) = (name.title(), other_name.title())
  match first.place.chapter {
    :rising => "One of us, {one}, {life}. The other, {other}, {other_life}."
    :drifting => "Then {one} {life}. Miles away, {other} {other_life}."
    :falling => "On the way down, {one} {life}. Meanwhile {other} {other_life}."
    :long_ago => "Long ago, {one} {life}. Somewhere else, {other} {other_life}."
  }
}

fn lone_memory(fact: Fact) -> (Name, Text)? {
  [camp] = fact.camps else return none
  [name] = camp.names else return none
  (name, "{fact.place.deed}, and {fact.place.opinion(camp.feeling)}")
}

// Tells all of a fact in one sentence. `turn` is its place in a paragraph, and varies the wording.
pub fn sentence(fact: Fact, turn: Size = 0) -> Text {
  place = fact.place
  subject = fact.share.subject()
  deed = if turn == 0 { dated_deed(place) } else { copy place.deed }
  match fact.camps {
    [] => "{subject} {if fact.share is :not_me { "" } else { "ever " }}{place.deed}."
    [camp] => {
      opinion = place.opinion(camp.feeling)
      match fact.share {
        :me => "{subject} {deed}, and {opinion}."
        :exactly(1) => "{singled_out(camp.names[0], turn)} {deed}, and {opinion}."
        :both => "{subject} {deed}, and both {opinion}."
        else => "{subject} {deed}, and each {opinion}."
      }
    }
    else => "{subject} {deed}: {side_by_side(place, fact.camps)}."
  }
}

pub fn dated_deed(place: Place) -> Text {
  if place.chapter is :long_ago { "once {place.deed}" } else { place.deed }
}

pub fn deed_and_opinion(place: Place, feeling: Feeling) -> Text {
  "{dated_deed(place)}, and {place.opinion(feeling)}"
}

fn singled_out(name: Name, turn: Size) -> Text {
  match turn % 3 {
    0 => "One of us, {name.title()},"
    1 => "Only {name.title()}"
    else => "{name.title()} alone"
  }
}

fn side_by_side(place: Place, camps: [Camp]) -> Text {
  require camps.size >= 2

  views = camps.map(camp => "{speakers(camp)} {place.opinion(camp.feeling)}")
  last = views.size - 1
  "{views[..last].join(", ")}, {if last == 1 { "but" } else { "and" }} {views[last]}"
}

// A bare number, since "most" here could mean most of the drop or most of the place's visitors.
fn speakers(camp: Camp) -> Text {
  if camp.names.size <= max_named { roll_call(camp.names) } else { english.number(camp.names.size) }
}

// Says how many have had a feeling, anywhere at all.
pub fn ever_felt(members: [Raindrop], feeling: Feeling) -> Text {
  require members.size > 0
  spec yes = members.count(member => member.memories.values().has(feeling))
  spec no = members.size - yes
  claim (result == "All of us {feeling.deed}.") == (yes > 2 and no == 0)
  claim (result == "Most of us {feeling.deed}.") == (yes > no and no > 0)
  claim (result == "Half of us {feeling.deed}.") == (yes == no and yes > 1)
  claim (result == "None of us {feeling.deed}.") == (yes == 0 and no > 2)
  claim (result == "Both of us {feeling.deed}.") == (yes == 2 and no == 0)
  claim (result == "Neither of us {feeling.deed}.") == (yes == 0 and no == 2)

  share = facts.share_who_ever_felt(members, feeling)
  "{share.subject()} {feeling.deed}."
}
