// Seeds that are pleasant to say, and the titles that go under the engravings.
import unicode

const tempers: List<Text> = [
  "patient", "wandering", "sleepless", "gilded", "doubtful", "silent", "crooked", "tireless",
  "hopeful", "forgetful", "solemn", "giddy", "stubborn", "curious", "humble", "moonlit",
  "borrowed", "distant", "learned", "restless", "idle", "earnest", "winter", "amber",
]

const subjects: List<Text> = [
  "herons", "monks", "geometers", "bells", "pilgrims", "owls", "masons", "foxes",
  "clocks", "widows", "swallows", "scribes", "lanterns", "kings", "tides", "ravens",
  "sailors", "moths", "ladders", "echoes", "hermits", "comets", "weavers", "cats",
]

pub const seed_count = tempers.size * subjects.size

// A seed without its capitals, extra spaces and separate accents, none of which can be read from a
// caption. It's composed again at the end, since some letters, such as ǰ, only compose in lower
// case.
pub fn plain_form(seed: Str) -> Text {
  unicode.nfc(unicode.words(unicode.lower(unicode.nfc(seed))).join(" "))
}

pub proof fn equivalent_spellings_have_one_plain_form(one: Str, other: Str) {
  require unicode.nfc(one) == unicode.nfc(other)
  claim plain_form(one) == plain_form(other)
}

// The seeds that Grow another offers. After the last, they start again.
pub fn nth_seed(number: Size) -> Text {
  "{tempers[number % tempers.size]} {subjects[number / tempers.size % subjects.size]}"
}

pub fn title(seed: Str) -> Text {
  spaced = printable(seed)
  words = spaced.split(' ').list().filter(word => not word.is_blank()).map(capitalized)
  if words.is_empty() { "The Nameless Tower" } else { "The Tower of {words.join(" ")}" }
}

// A paste or an address can hold characters that XML forbids, and a saved file with one in its
// caption wouldn't open. They become spaces.
fn printable(seed: Str) -> Text {
  var kept = ""
  for letter in seed.chars {
    kept.push_char(
      if letter is '\u{0}'..='\u{1f}' | '\u{fffe}' | '\u{ffff}' { ' ' } else { letter }
    )
  }

  kept
}

fn capitalized(word: Str) -> Text {
  var result = ""
  for letter in word.chars {
    if result.is_empty() { result = unicode.upper("{letter}") } else { result.push_char(letter) }
  }

  result
}

expect title(" patient  herons") == "The Tower of Patient Herons"
expect title("élan McCoy") == "The Tower of Élan McCoy"
expect title("  ") == "The Nameless Tower"
expect Set.of(List.filled_by(seed_count, i => nth_seed(i))).size == 576
