// Words such as "licensed" and "certified", which speak of a credential whatever the catalog lists.
import ./wording { Words }

// Each stem, with the endings that make a word of it.
const credential_stems: List<(Text, Text)> = [
  ("licens", "e es ed ing ee ees er ers or ors ure ures able"),
  ("licenc", "e es ed ing ee ees er ers or ors ure ures able"),
  ("certif", "y ies ied ying ier iers iable iably icate icates icated icating ication ications"),
  ("accredit", "s ed ing or ors able ation ations"),
  ("credential", "s ed ing led ling"),
  ("registered", ""),
]

// A stem counts anywhere in a word, as in "recertified". It only runs on into the next word if it
// starts its own, as in "L.I.C.E.N.S.E.D.", or else "public ensign" would have one.
pub fn speaks_of_credentials(words: Words) -> Bool {
  any i in 1..words.breaks.size {
    (start, end) = (words.breaks[i - 1].at, words.breaks[i].at)
    credential_stems.any(((stem, endings)) => {
      words.letters.bytes[start..end].contains(stem)
        or starts_credential(words, start, stem, endings)
    })
  }
}

// Across a space, whole words have to spell the stem or one of its forms. So "certi fied" counts,
// and "register educational" doesn't.
fn starts_credential(words: Words, start: Size, stem: Str, endings: Str) -> Bool {
  after = words.letters.bytes[start..].strip_prefix(stem) else return false
  end = start + stem.size
  not words.has_space_in(start, end)
    or words.is_run(start, end)
    or endings.words()
      .any(ending => after.starts_with(ending) and words.is_run(start, end + ending.size))
}
