// The text that people write.

pub type Name = Text where is_line(it, 120), "must be one line of 1 to 120 characters"
pub type Sentence = Text where is_line(it, 300), "must be one line of 1 to 300 characters"

fn is_line(text: Str, max_chars: Int) -> Bool {
  text.char_count() <= max_chars
    and text.chars.any(char => not char.is_space())
    and text.chars.all(char => not char.is_unsafe_to_print())
}
