// The lines of text that people write.
import unicode

// Text as it's saved. An earlier version may have saved one that's invisible.
pub type Name = Text where is_line(it, 120), "must be one line of 1 to 120 characters"
pub type Sentence = Text where is_line(it, 300), "must be one line of 1 to 300 characters"

fn is_line(text: Str, max_chars: Int) -> Bool {
  text.char_count() <= max_chars
    and text.chars.any(char => not char.is_space())
    and text.chars.all(char => not char.is_unsafe_to_print())
}

// Text as a request has to send it. Narrowing the saved types too would stop older data opening.
pub type SentName = Name where not is_invisible(it), "must be one line of 1 to 120 characters"

pub type SentSentence = Sentence
  where not is_invisible(it), "must be one line of 1 to 300 characters"

pub fn is_invisible(text: Str) -> Bool {
  text.chars.all(char => char.is_space() or unicode.is_default_ignorable(char))
}
