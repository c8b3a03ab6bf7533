// A text as the check of wording reads it. The check has two halves: credential_words.stet looks
// for words such as "certified", and license_titles.stet for the name of a listed license.
import text_search
import unicode

// A text without its case, accents, spaces or punctuation, so that "E.M.T." is the same as "EMT".
pub type Words {
  pub readonly letters: Text,
  pub readonly breaks: List<Break>,  // one before each word, and one after the last
}

// A place in `letters` where a word starts or ends, and the marks that were left out there.
pub data Break {
  at: Size,
  mark_count: Size = 0,
  has_space: Bool = false,
  has_plus: Bool = false,
  has_hyphen: Bool = false,
}

fn Break.add_mark(edit self, mark: Char) {
  @mark_count += 1
  @has_space = @has_space or mark.is_space()
  @has_plus = @has_plus or mark == '+'
  @has_hyphen = @has_hyphen or mark == '-'
}

pub fn Words.new(text: Str) -> Words {
  folded = text_search.fold(text)
  var letters = "", breaks = List<Break>(), latest = Break { at: 0 }
  letters.reserve(folded.size)
  for char in folded.chars {
    if is_word_char(char) {
      letters.push_char(char)
    } else {
      if latest.at < letters.size {
        breaks.push(replace(edit latest, Break { at: letters.size }))
      }

      latest.add_mark(char)
    }
  }

  breaks.push(latest)
  if latest.at < letters.size { breaks.push(Break { at: letters.size }) }
  Words { letters, breaks }
}

pub fn is_word_char(char: Char) -> Bool { unicode.is_letter(char) or char.is_digit() }

fn Words.break_at(self, at: Size) -> Break? {
  next = try @breaks.get(@breaks.partition_point(it => it.at < at))
  if next.at == at { next } else { none }
}

pub fn Words.has_plus_at(self, at: Size) -> Bool { @break_at(at)?.has_plus == true }

pub fn Words.has_space_in(self, start: Size, end: Size) -> Bool {
  @breaks.any(it => it.has_space and start < it.at < end)
}

// Whether the letters from the break at `start` may be read as one, up to `end`. Across a space,
// only whole words are put together, so "as E-5" doesn't spell "ASE".
pub fn Words.is_run(self, start: Size, end: Size) -> Bool {
  @break_at(end) is not none
    and not ((@is_inside_word(start) or @is_inside_word(end)) and @has_space_in(start, end))
}

// A hyphen from a lone letter to a number, as in "E-5", is inside one word. Any other punctuation
// ends a word, so "3-D" and "e-mail" are each two.
fn Words.is_inside_word(self, at: Size) -> Bool {
  if @letters.get(at) is not some('0'..='9') { return false }
  if @break_at(at) is not some(Break { mark_count: 1, has_hyphen: true, .. }) { return false }
  last_space = @breaks.last_where(it => it.has_space and it.at < at)?.at else 0
  @letters[last_space..at].char_list() is [char] and unicode.is_letter(char)
}
