// The text that people write, and whether it reads as a credential.
import text_search
import unicode

// Text as it's saved. An earlier version may have saved one that's invisible.
pub type Name = Text where is_line(it, 120), "must be one line of 1 to 120 characters"
pub type Sentence = Text where is_line(it, 300), "must be one line of 1 to 300 characters"

fn is_line(text: Str, max_chars: Int) -> Bool {
  text.char_count() <= max_chars
    and text.chars.any(char => not char.is_space())
    and text.chars.all(char => not char.is_unsafe_to_print())
}

// Text as a request has to send it.
pub type SentName = Name where not is_invisible(it), "must be one line of 1 to 120 characters"

pub type SentSentence = Sentence
  where not is_invisible(it), "must be one line of 1 to 300 characters"

pub fn is_invisible(text: Str) -> Bool {
  text.chars.all(char => char.is_space() or unicode.is_default_ignorable(char))
}

// A text without its case, accents, spaces or punctuation, so that "E.M.T." is the same as "EMT".
pub type Words {
  letters: List<u8>,
  breaks: List<Size>,  // each place in `letters` where a word starts or ends
  pluses: List<Size>,  // each place where there was a plus sign
  spaces: List<Size>,  // each place where there was a space
  joints: List<Size>,  // each break that only joins a lone letter to a number, as in "E-5"
}

pub fn Words.new(text: Str) -> Words {
  var letters = "", breaks: List<Size> = [0]
  var pluses = List<Size>(), spaces = List<Size>(), joints = List<Size>()
  folded = text_search.fold(text)
  var unread = folded[..]
  while unread.next_char() is some(char) {
    if is_word_char(char) {
      letters.push_char(char)
      continue
    }

    if char == '+' { pluses.push(letters.size) }
    if char.is_space() { spaces.push(letters.size) }
    is_joint = char == '-'
      and unread.get(0) is some('0'..='9')
      and breaks.last() != letters.size  // The hyphen is all that comes between.
      and is_one_letter(letters[(spaces.last() else 0)..])
    if is_joint { joints.push(letters.size) }
    breaks.push(letters.size)
  }

  breaks.push(letters.size)
  Words { letters: letters.into_bytes(), breaks, pluses, spaces, joints }
}

fn is_word_char(char: Char) -> Bool { unicode.is_letter(char) or char.is_digit() }
fn is_one_letter(text: Str) -> Bool { text.char_list() is [char] and unicode.is_letter(char) }

fn Words.has_space_in(self, start: Size, end: Size) -> Bool { @spaces.any(at => start < at < end) }

// Whether the letters from the break at `start` may be read as one, up to `end`. Across a space,
// only whole words are put together, and "E-5" is one word.
fn Words.is_run(self, start: Size, end: Size) -> Bool {
  @breaks.has(end) and not ((@joints.has(start) or @joints.has(end)) and @has_space_in(start, end))
}

// Each stem, with the endings that make a word of it.
const credential_stems: List<(Text, Text)> = [
  ("licens", "e es ed ing ee ees er ers or ors ure ures able"),
  ("licenc", "e es ed ing ee ees er ers or ors ure ures able"),
  ("certif", "y ies ied ying ier iers iable iably icate icates icated icating ication ications"),
  ("accredit", "s ed ing or ors able ation ations"),
  ("credential", "s ed ing led ling"),
  ("registered", ""),
]

// A stem counts anywhere in a word, as in "recertified". It only runs on into the next word if it
// starts its own, as in "L.I.C.E.N.S.E.D.", or else "public ensign" would have one.
pub fn Words.speaks_of_credentials(self) -> Bool {
  any i in 1..@breaks.size {
    (start, end) = (@breaks[i - 1], @breaks[i])
    credential_stems.any(((stem, endings)) => {
      @letters[start..end].contains(stem) or @starts_credential(start, stem, endings)
    })
  }
}

// Across a space, whole words have to spell the stem or one of its forms. So "certi fied" counts,
// and "register educational" doesn't.
fn Words.starts_credential(self, start: Size, stem: Str, endings: Str) -> Bool {
  after = @letters[start..].strip_prefix(stem) else return false
  end = start + stem.size
  not @has_space_in(start, end)
    or @is_run(start, end)
    or endings.words()
      .any(ending => after.starts_with(ending) and @is_run(start, end + ending.size))
}

// A license's name or alias, in each of the ways that it's usually written.
pub type Title { spellings: List<Words> }

const part_separators = ascii_set("()/")

// A name that's beside its abbreviation is two titles. Other parts, as in "Pilot (Commercial)",
// aren't titles by themselves.
pub fn Title.new(name: Str) -> Title {
  whole = name.lower_ascii()
  parts = whole.replace(" - ", "/").split_in(part_separators).map(part => Text(part))
  var phrases: List<Text> = [whole]
  for i in 1..parts.size {
    (left, right) = (Words(parts[i - 1]), Words(parts[i]))
    if left.abbreviates(right) or right.abbreviates(left) { phrases.extend(parts[i - 1..=i]) }
  }

  phrases += split_at_initials(name)
  var spellings = List<Words>()
  for phrase in phrases {
    spellings.push(Words(phrase))
    if phrase.contains("&") { spellings.push(Words(phrase.replace("&", " and "))) }
    if phrase.contains("+") { spellings.push(Words(phrase.replace("+", " plus "))) }
    if phrase.contains(" and ") { spellings.push(Words(phrase.replace(" and ", " & "))) }
  }

  Title { spellings }
}

// Whether these letters are the other's first and some more of them, in order.
fn Words.abbreviates(self, other: Words) -> Bool {
  var found = 0
  for letter in other.letters {
    if @letters.get(found) == letter { found += 1 }
  }

  2 <= @letters.size < other.letters.size
    and @letters[0] == other.letters[0]
    and found == @letters.size
}

// Folding a name turns most other dashes into a hyphen.
const set_off_marks = ["(", ")", "[", "]", ",", ":", "/", " - ", " -- ", " ― "]

// Both sides of any mark that sets off the name's first or last part, if one is the other's
// initials. Either side may have other marks, as in "Air Conditioning/Refrigeration (AC/R)".
fn split_at_initials(name: Str) -> List<Text> {
  folded = text_search.fold(name)
  var sides = List<Text>()
  for mark in set_off_marks {
    if not folded.contains(mark) { continue }
    for (left, after) in [folded.cut_text(mark), folded.cut_last_text(mark)] {
      right = after else break
      if are_initials(left, right) or are_initials(right, left) {
        sides.push_unique(left)
        sides.push_unique(right)
      }
    }
  }

  sides
}

// Whether `part` has two or more letters, and they start words of `rest`, in order.
fn are_initials(part: Str, rest: Str) -> Bool {
  var found = 0, unread = rest, previous = ' '
  for letter in part.chars {
    if not unicode.is_letter(letter) { continue }
    loop {
      char = unread.next_char() else return false
      is_initial = not is_word_char(previous) and (previous, char) != ('\'', 's')  // a possessive
      previous = char
      if is_initial and char == letter { break }
    }

    found += 1
  }

  found >= 2
}

// Whether some run of whole words spells this title, or its plural.
pub fn Words.mentions(self, title: Title) -> Bool {
  title.spellings.any(spelling => @breaks.any(start => @spells(start, spelling)))
}

// A plus sign at the end is part of a title, or "A+" would rule out the word "a".
fn Words.spells(self, start: Size, spelling: Words) -> Bool {
  end = start + spelling.letters.size
  end > start
    and @letters[start..].starts_with(spelling.letters)
    and (@is_run(start, end) or (@letters.get(end) == 's' and @is_run(start, end + 1)))
    and (@pluses.has(end) or not spelling.pluses.has(spelling.letters.size))
}

// What to file a title under in an index: each spelling's letters, and any final plus sign.
pub fn Title.keys(self) -> List<Text> {
  @spellings.filter(spelling => not spelling.letters.is_empty()).map(spelling => {
    ending = if spelling.pluses.has(spelling.letters.size) { "+" } else { "" }
    "{spelling.letters.utf8_lossy()}{ending}"
  })
}

// Whether this mentions any title in such an index, without comparing it with them all. `next_key`
// returns the index's first key that isn't before the given text.
pub fn Words.mentions_indexed(self, next_key: fn(Str) -> Text?) -> Bool {
  var breaks = copy @breaks
  breaks.dedup()
  for at, start in breaks {
    var key = ""
    for end in breaks[at + 1..] {
      run = @letters[start..end].utf8() else panic("a break is between two characters")
      if run.strip_suffix("s") is some(singular)
          and next_key(singular) == singular
          and @is_run(start, end) {
        return true
      }

      if key < run { key = next_key(run) else break }

      // A plus sign sorts before every letter and digit, so no other key comes between.
      is_key = key == run or (key.strip_suffix("+") == run and @pluses.has(end))
      if is_key and @is_run(start, end) { return true }
      if not key.starts_with(run) { break }  // No title goes on from here.
    }
  }

  false
}
