// A license's titles, and whether a text mentions one.
import text_search
import unicode
import ./wording { Words, is_word_char }

// A license's name or alias, in each of the ways that it's usually written.
pub type Title { spellings: List<Words> }

// A name that's beside its short form is two titles. Other parts, as in "Pilot (Commercial)",
// aren't titles by themselves. Two rules look for a short form, since each finds some that the
// other misses.
pub fn Title.new(name: Str) -> Title {
  whole = name.lower_ascii()
  var spellings = List<Words>()
  for phrase in [whole] + split_at_contractions(whole) + split_at_initials(name) {
    spellings.push(Words(phrase))
    if phrase.contains("&") { spellings.push(Words(phrase.replace("&", " and "))) }
    if phrase.contains("+") { spellings.push(Words(phrase.replace("+", " plus "))) }
    if phrase.contains(" and ") { spellings.push(Words(phrase.replace(" and ", " & "))) }
  }

  Title { spellings }
}

const contraction_marks = ascii_set("()/")

// Any two neighboring parts of the name, if one is a contraction of the other. Only this finds
// letters from inside a word, as in "Paramedic (PMD)", or a pair that's just some of the name, as
// in "Flight Medic (FM), Level 2".
fn split_at_contractions(name: Str) -> List<Text> {
  parts = name.replace(" - ", "/").split_in(contraction_marks).map(part => Text(part))
  var pairs = List<Text>()
  for i in 1..parts.size {
    (left, right) = (Words(parts[i - 1]).letters, Words(parts[i]).letters)
    if is_contraction(left, right) or is_contraction(right, left) { pairs.extend(parts[i - 1..=i]) }
  }

  pairs
}

// Whether `short` is the first letter of `full` and some more of its letters, in order.
fn is_contraction(short: [u8], full: [u8]) -> Bool {
  var found = 0
  for letter in full {
    if short.get(found) == letter { found += 1 }
  }

  2 <= short.size < full.size and short[0] == full[0] and found == short.size
}

// Folding a name turns most other dashes into a hyphen.
const initials_marks = ["(", ")", "[", "]", ",", ":", "/", " - ", " -- ", " ― "]

// Both sides of any mark that sets off the name's first or last part, if one is the other's
// initials. Only this finds initials that skip the first word, as in "Texas Flight Medic (FM)",
// those that another mark sets off, as in "FM: Flight Medic", or a side that has marks of its own,
// as in "Air Conditioning/Refrigeration (AC/R)".
fn split_at_initials(name: Str) -> List<Text> {
  folded = text_search.fold(name)
  var sides = List<Text>()
  for mark in initials_marks {
    if not folded.contains(mark) { continue }
    for (left, after) in [folded.cut_text(mark), folded.cut_last_text(mark)] {
      right = after else break
      if are_initials(left, right) or are_initials(right, left) {
        sides.push_unique(left)
        sides.push_unique(right)
      }
    }
  }

  sides
}

// Whether `part` has two or more letters, and they start words of `rest`, in order.
fn are_initials(part: Str, rest: Str) -> Bool {
  var found = 0, unread = rest, previous = ' '
  for letter in part.chars {
    if not unicode.is_letter(letter) { continue }
    loop {
      char = unread.next_char() else return false
      is_initial = not is_word_char(previous) and (previous, char) != ('\'', 's')  // a possessive
      previous = char
      if is_initial and char == letter { break }
    }

    found += 1
  }

  found >= 2
}

// Whether some run of whole words spells this title, or its plural.
pub fn mentions(words: Words, title: Title) -> Bool {
  title.spellings.any(spelling => words.breaks.any(start => spells(words, start.at, spelling)))
}

// A plus sign at the end is part of a title, or "A+" would rule out the word "a".
fn ends_in_plus(spelling: Words) -> Bool { spelling.has_plus_at(spelling.letters.size) }

fn spells(words: Words, start: Size, spelling: Words) -> Bool {
  end = start + spelling.letters.size
  end > start
    and words.letters.bytes[start..].starts_with(spelling.letters)
    and (words.is_run(start, end)
      or (words.letters.get(end) == 's' and words.is_run(start, end + 1)))
    and (words.has_plus_at(end) or not ends_in_plus(spelling))
}

// What to file a title under in an index: each spelling's letters, and any final plus sign.
pub fn Title.keys(self) -> List<Text> {
  @spellings.filter(spelling => not spelling.letters.is_empty()).map(spelling => {
    ending = if ends_in_plus(spelling) { "+" } else { "" }
    "{spelling.letters}{ending}"
  })
}

// Whether the words mention any title in such an index, without comparing it with them all.
// `next_key` returns the index's first key that isn't before the given text.
pub fn mentions_indexed(words: Words, next_key: fn(Str) -> Text?) -> Bool {
  for place, first in words.breaks {
    var key = ""
    for last in words.breaks[place + 1..] {
      (start, end) = (first.at, last.at)
      run = words.letters[start..end]
      if run.strip_suffix("s") is some(singular)
          and next_key(singular) == singular
          and words.is_run(start, end) {
        return true
      }

      if key < run { key = next_key(run) else break }

      // A plus sign sorts before every letter and digit, so no other key comes between.
      is_key = key == run or (key.strip_suffix("+") == run and last.has_plus)
      if is_key and words.is_run(start, end) { return true }
      if not key.starts_with(run) { break }  // No title goes on from here.
    }
  }

  false
}
