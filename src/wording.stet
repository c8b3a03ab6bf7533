// A text as the check of wording reads it. The check has two halves: credential_words.stet looks
// for words such as "certified", and license_titles.stet for the name of a listed license.
import text_search
import unicode

// A text without its case, accents, spaces or punctuation, so that "E.M.T." is the same as "EMT".
pub type Words {
  pub readonly letters: List<u8>,
  pub readonly breaks: List<Size>,  // each place in `letters` where a word starts or ends
  pub readonly pluses: List<Size>,  // each place where there was a plus sign
  spaces: List<Size>,  // each place where there was a space
  joints: List<Size>,  // each break that only joins a lone letter to a number, as in "E-5"
}

pub fn Words.new(text: Str) -> Words {
  var letters = "", breaks: List<Size> = [0]
  var pluses = List<Size>(), spaces = List<Size>(), joints = List<Size>()
  folded = text_search.fold(text)
  var unread = folded[..]
  while unread.next_char() is some(char) {
    if is_word_char(char) {
      letters.push_char(char)
      continue
    }

    if char == '+' { pluses.push(letters.size) }
    if char.is_space() { spaces.push(letters.size) }
    is_joint = char == '-'
      and unread.get(0) is some('0'..='9')
      and breaks.last() != letters.size  // The hyphen is all that comes between.
      and is_one_letter(letters[(spaces.last() else 0)..])
    if is_joint { joints.push(letters.size) }
    breaks.push(letters.size)
  }

  breaks.push(letters.size)
  Words { letters: letters.into_bytes(), breaks, pluses, spaces, joints }
}

pub fn is_word_char(char: Char) -> Bool { unicode.is_letter(char) or char.is_digit() }
fn is_one_letter(text: Str) -> Bool { text.char_list() is [char] and unicode.is_letter(char) }

pub fn Words.has_space_in(self, start: Size, end: Size) -> Bool {
  @spaces.any(at => start < at < end)
}

// Whether the letters from the break at `start` may be read as one, up to `end`. Across a space,
// only whole words are put together, and "E-5" is one word.
pub fn Words.is_run(self, start: Size, end: Size) -> Bool {
  @breaks.has(end) and not ((@joints.has(start) or @joints.has(end)) and @has_space_in(start, end))
}
