// The names of performers and moves, and the casts that performers make up.
import unicode

// Names are printed in lists and tables, so they can't hold line breaks or terminal escapes.
pub type Name = Text where is_name(it), "can't be blank or have control characters"

pub fn is_name(text: Str) -> Bool {
  not unicode.trim(text).is_empty() and text.chars.all(c => not c.is_unsafe_to_print())
}

// Names match whatever their case and surrounding spaces.
pub spec fn is_same_name(a: Str, b: Str) -> Bool { unicode.name_key(a) == unicode.name_key(b) }

pub spec fn are_distinct(names: [Text]) -> Bool {
  every i in 0..names.size {
    every j in 0..i { not is_same_name(names[i], names[j]) }
  }
}

// Returns the first name that matches an earlier one. It sees every move each time that the log is
// read, so it doesn't compare them in pairs.
pub fn find_repeat(names: [Text]) -> Text? {
  claim (result is none) == are_distinct(names)

  var keys = Set<Text>()
  for name in names {
    if not keys.add(unicode.name_key(name)) { return name }
  }

  none
}

// A cast is in order and has no repeats, so that the same people always make an equal cast.
pub type Cast = List<Text> where is_cast(it), "needs a performer, and each one once and in order"

fn is_cast(performers: [Text]) -> Bool {
  performers.size > 0 and every i in 1..performers.size { performers[i - 1] < performers[i] }
}

// The cast has everyone who was named, and nobody else.
pub spec fn is_named_by(cast: [Text], typed: [Text]) -> Bool {
  (every name in typed {
    any member in cast { is_same_name(member, name) }
  })
    and every member in cast {
      any name in typed { is_same_name(member, name) }
    }
}

// Returns none if there are no performers.
pub fn cast_of(performers: [Text]) -> Cast? {
  claim (result is none) == performers.is_empty()
  claim if result is some(cast) {
    cast.all(member => performers.has(member)) and performers.all(member => cast.has(member))
  }

  var members = performers.sorted()
  members.dedup()
  Cast.of(members)
}

expect cast_of(["Tama", "Ana", "Tama"]) == cast_of(["Ana", "Tama"])
expect cast_of([]) is none
expect is_name("Māui Pōmare") and not is_name(" ") and not is_name("a\nb")
expect find_repeat(["Māui", "Maui", "Ana"]) is none
expect find_repeat(["Māui", "Ana", "MA\u{304}UI"]) == "MA\u{304}UI"
