// A license's titles, and whether a text mentions one.
import text_search
import unicode
import ./wording { Words, is_word_char }

// A license's name or alias, in each of the ways that it's usually written.
pub type Title { spellings: List<Words> }

const part_separators = ascii_set("()/")

// A name that's beside its abbreviation is two titles. Other parts, as in "Pilot (Commercial)",
// aren't titles by themselves.
pub fn Title.new(name: Str) -> Title {
  whole = name.lower_ascii()
  parts = whole.replace(" - ", "/").split_in(part_separators).map(part => Text(part))
  var phrases: List<Text> = [whole]
  for i in 1..parts.size {
    (left, right) = (Words(parts[i - 1]), Words(parts[i]))
    if abbreviates(left, right) or abbreviates(right, left) { phrases.extend(parts[i - 1..=i]) }
  }

  phrases += split_at_initials(name)
  var spellings = List<Words>()
  for phrase in phrases {
    spellings.push(Words(phrase))
    if phrase.contains("&") { spellings.push(Words(phrase.replace("&", " and "))) }
    if phrase.contains("+") { spellings.push(Words(phrase.replace("+", " plus "))) }
    if phrase.contains(" and ") { spellings.push(Words(phrase.replace(" and ", " & "))) }
  }

  Title { spellings }
}

// Whether the part's letters are the other's first and some more of them, in order.
fn abbreviates(part: Words, other: Words) -> Bool {
  var found = 0
  for letter in other.letters {
    if part.letters.get(found) == letter { found += 1 }
  }

  2 <= part.letters.size < other.letters.size
    and part.letters[0] == other.letters[0]
    and found == part.letters.size
}

// Folding a name turns most other dashes into a hyphen.
const set_off_marks = ["(", ")", "[", "]", ",", ":", "/", " - ", " -- ", " ― "]

// Both sides of any mark that sets off the name's first or last part, if one is the other's
// initials. Either side may have other marks, as in "Air Conditioning/Refrigeration (AC/R)".
fn split_at_initials(name: Str) -> List<Text> {
  folded = text_search.fold(name)
  var sides = List<Text>()
  for mark in set_off_marks {
    if not folded.contains(mark) { continue }
    for (left, after) in [folded.cut_text(mark), folded.cut_last_text(mark)] {
      right = after else break
      if are_initials(left, right) or are_initials(right, left) {
        sides.push_unique(left)
        sides.push_unique(right)
      }
    }
  }

  sides
}

// Whether `part` has two or more letters, and they start words of `rest`, in order.
fn are_initials(part: Str, rest: Str) -> Bool {
  var found = 0, unread = rest, previous = ' '
  for letter in part.chars {
    if not unicode.is_letter(letter) { continue }
    loop {
      char = unread.next_char() else return false
      is_initial = not is_word_char(previous) and (previous, char) != ('\'', 's')  // a possessive
      previous = char
      if is_initial and char == letter { break }
    }

    found += 1
  }

  found >= 2
}

// Whether some run of whole words spells this title, or its plural.
pub fn mentions(words: Words, title: Title) -> Bool {
  title.spellings.any(spelling => words.breaks.any(start => spells(words, start, spelling)))
}

// A plus sign at the end is part of a title, or "A+" would rule out the word "a".
fn spells(words: Words, start: Size, spelling: Words) -> Bool {
  end = start + spelling.letters.size
  end > start
    and words.letters[start..].starts_with(spelling.letters)
    and (words.is_run(start, end)
      or (words.letters.get(end) == 's' and words.is_run(start, end + 1)))
    and (words.pluses.has(end) or not spelling.pluses.has(spelling.letters.size))
}

// What to file a title under in an index: each spelling's letters, and any final plus sign.
pub fn Title.keys(self) -> List<Text> {
  @spellings.filter(spelling => not spelling.letters.is_empty()).map(spelling => {
    ending = if spelling.pluses.has(spelling.letters.size) { "+" } else { "" }
    "{spelling.letters.utf8_lossy()}{ending}"
  })
}

// Whether the words mention any title in such an index, without comparing it with them all.
// `next_key` returns the index's first key that isn't before the given text.
pub fn mentions_indexed(words: Words, next_key: fn(Str) -> Text?) -> Bool {
  var breaks = copy words.breaks
  breaks.dedup()
  for at, start in breaks {
    var key = ""
    for end in breaks[at + 1..] {
      run = words.letters[start..end].utf8() else panic("a break is between two characters")
      if run.strip_suffix("s") is some(singular)
          and next_key(singular) == singular
          and words.is_run(start, end) {
        return true
      }

      if key < run { key = next_key(run) else break }

      // A plus sign sorts before every letter and digit, so no other key comes between.
      is_key = key == run or (key.strip_suffix("+") == run and words.pluses.has(end))
      if is_key and words.is_run(start, end) { return true }
      if not key.starts_with(run) { break }  // No title goes on from here.
    }
  }

  false
}
