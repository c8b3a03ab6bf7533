// The text that people write, and whether it reads as a credential.
import text_search
import unicode

pub type Name = Text where is_line(it, 120), "must be one line of 1 to 120 characters"
pub type Sentence = Text where is_line(it, 300), "must be one line of 1 to 300 characters"

fn is_line(text: Str, max_chars: Int) -> Bool {
  text.char_count() <= max_chars
    and text.chars.any(char => not char.is_space())
    and text.chars.all(char => not char.is_unsafe_to_print())
}

// A text without its case, accents, spaces or punctuation, so that "E.M.T." is the same as "EMT".
pub type Words {
  letters: List<u8>,
  breaks: List<Size>,  // each place in `letters` where a word starts or ends
}

pub fn Words.new(text: Str) -> Words {
  var letters = "", breaks: List<Size> = [0]
  for char in text_search.fold(text).chars {
    if unicode.is_letter(char) or char.is_digit() {
      letters.push_char(char)
    } else {
      breaks.push(letters.size)
    }
  }

  breaks.push(letters.size)
  Words { letters: letters.into_bytes(), breaks }
}

const credential_stems = ["licens", "licenc", "certif", "accredit", "credential", "registered"]

// A stem counts anywhere in a word, as in "recertified". It only runs on into the next word if it
// starts its own, as in "L.I.C.E.N.S.E.D.", or else "public ensign" would have one.
pub fn Words.speaks_of_credentials(self) -> Bool {
  any i in 1..@breaks.size {
    (start, end) = (@breaks[i - 1], @breaks[i])
    credential_stems.any(stem => {
      @letters[start..end].contains(stem) or @letters[start..].starts_with(stem)
    })
  }
}

// Whether some run of whole words spells this title, or its plural.
pub fn Words.mentions(self, title: Words) -> Bool {
  not title.letters.is_empty() and @breaks.any(start => {
    end = start + title.letters.size
    @letters[start..].starts_with(title.letters)
      and (@breaks.has(end) or (@letters.get(end) == 's' and @breaks.has(end + 1)))
  })
}
