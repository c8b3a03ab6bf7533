import random
import ./fixtures { draw_text }

fn has_title(text: Str, title: Str) -> Bool { mentions(Words(text), Title(title)) }

test has_title {
  "Worked as an EMT", "emt"                        => true
  "Worked as an E.M.T.", "EMT"                     => true
  "EMT-level care", "E.M.T."                       => true
  "One of two paramedics", "Paramedic"             => true
  "Emergency  medical-technician", "Emergency Medical Technician" => true
  "Learned to turn wrenches", "RN"                 => false
  "Performed repairs", "PE"                        => false
  "Gave emergency medical care", "Emergency Medical Technician" => false
  "Repaired commercial vans", "Pilot (Commercial)" => false
  "Operated a forklift", "Forklift (OSHA)"         => false
  "Drove a truck", "Aviation Mechanic (A)"         => false
  "Drove trucks", "?"                              => false
  "Served as E–5", "ASE"                           => false
  "Served as (E-5)", "ASE"                         => false
  "Served as E 5", "ASE"                           => true
  "Served as E - 5", "ASE"                         => true
  "Served as an E.M.T-1", "EMT"                    => true
  "Was an advanced E.M.T-1", "Advanced EMT"        => true
  "Was an advanced EMT-1", "Advanced EMT"          => true
  "Was an A & P-rated mechanic", "A&P"             => true
  "Was an A & P (3 years)", "A&P"                  => true
  "Flew a P-3", "P"                                => true
}

// Each is one word. No letters repeat between them, so a run of letters is only found in one place.
const whole_words = ["a", "or", "kit", "E-5", "P-3C", "Ж-17", "b2", "48", "fly"]

test "across a space, a title is found exactly if whole words spell it" (seed: u64) {
  var rng = random.new(seed), words = copy whole_words
  rng.shuffle(edit words)
  text = words.map(word => "{word}{[" ", " ", ", ", " & ", " - "][rng.below(5)]}").join("")

  // Each letter, with the place of its word.
  var letters = List<(Char, Int)>()
  for place, word in words {
    letters += word.replace("-", "").chars.map(char => (char, place))
  }

  for first in 0..letters.size {
    for last in first..letters.size {
      if letters[first].1 == letters[last].1 { continue }
      title = letters[first..=last].map(((char, _)) => "{char}").join("")
      is_whole = letters.get(first - 1)?.1 != letters[first].1
        and letters.get(last + 1)?.1 != letters[last].1
      expect has_title(text, title) == is_whole
    }
  }
}

const title_words = ["Flight", "Medical", "Crane", "Boiler", "Technician", "Operator"]

test "a title is found however it's usually listed, and however it's then written" (seed: u64) {
  var rng = random.new(seed), words = copy title_words
  rng.shuffle(edit words)
  (first, rest) = (words[0], words[1..2 + rng.below(3)])
  initials = first.first_bytes(1) + rest.map(word => Text(word.first_bytes(1))).join("")
  joints = if rng.below(2) == 0 { [" ", "-"] } else { [" and ", " & "] }
  in_full = joints.map(joint => "{first}{joint}{rest.join(" ")}")
  for full in in_full {
    for listed in [
      "{full} ({initials})",
      "{initials} ({full})",
      "{full} ({initials}), Level 2",
      "{initials} - {full}",
      "{full} / {initials}",
    ] {
      for written in in_full + [initials] { expect has_title("Served as {written} abroad", listed) }
      expect not has_title("Did {first} work at level 2", listed)
    }
  }
}

// Each way to set off a name's first or last part from the rest.
fn names_with(part: Str, rest: Str) -> List<Text> {
  var names = List<Text>()
  for (open, close) in [("(", ")"), ("[", "]")] {
    names += ["{rest} {open}{part}{close}", "{open}{part}{close} {rest}"]
    names += ["{part} {open}{rest}{close}", "{open}{rest}{close} {part}"]
  }

  for mark in [",", ", ", ": ", "/", " / ", " - ", " – ", " — ", "\u{a0}―\u{a0}", " -- "] {
    names += ["{rest}{mark}{part}", "{part}{mark}{rest}"]
  }

  names
}

const name_words: List<Text> = ["Boiler", "Crane", "Diesel", "Élan", "Flight", "Медик"]

test "a part that's set off and the rest are each a title, if it's initials in order" (seed: u64) {
  var rng = random.new(seed), words = copy name_words
  rng.shuffle(edit words)
  var rest = copy words[0]
  for word in words[1..] {
    rest.add("{[" ", " ", "-", "/", ", ", " - ", " of "][rng.below(7)]}{word}")
  }

  for _ in 0..rng.below(5) { _ = words.remove(rng.below(words.size)) }
  initials = words.map(word => "{word.char_list()[0]}")
  part = initials.join(["", "", ".", "-"][rng.below(4)]) + ["", "", "-1"][rng.below(3)]
  for name in names_with(part, rest) {
    expect has_title("Served as {part} abroad", name) and has_title("Was a {rest} once", name)
  }
}

test "a part that isn't two or more initials of words in order is no title" {
  (part, rest) = each(
    ("OC", "Crane Operator"),
    ("OR", "Crane Operator"),
    ("OO", "Crane Operator"),
    ("O-1", "Crane Operator"),
    ("М", "Старший Медик"),
    ("PS", "Master Plumber's Permit"),
    ("Commercial", "Pilot"),
  )

  for name in names_with(part, rest) {
    expect not has_title("Did {part} work", name) and not has_title("Was a {rest} once", name)
  }
}

test "initials that have a mark of their own can be set off by another" {
  rest = "Heating, Ventilation, Air Conditioning/Refrigeration"
  name = each("{rest} (HVAC/R)", "HVAC/R - {rest}", "{rest}: HVAC/R")
  expect has_title("Did HVAC/R work", name) and has_title("Did {rest} work", name)
}

test "a short form that isn't just initials still counts beside the name that it starts like" {
  name = each("Paramedic (PMD)", "PMD - Paramedic", "Paramedic / PMD", "Paramedic (PMD), Level 2")
  expect has_title("Was a PMD", name) and has_title("Was a paramedic", name)
}

test "each kind of short form has names that only its own rule splits" {
  for name in ["paramedic (pmd)", "flight medic (fm), level 2"] {
    expect split_at_contractions(name).size == 2 and split_at_initials(name).is_empty()
  }

  for name in ["texas flight medic (fm)", "fm: flight medic", "air conditioning/cooling (ac/c)"] {
    expect split_at_contractions(name).is_empty() and not split_at_initials(name).is_empty()
  }
}

test "a title that ends in a plus sign is found exactly if the plus is there too" (seed: u64) {
  var rng = random.new(seed)
  words = title_words[..] + ["A", "Security"]
  word = words[rng.below(words.size)]
  (before, after) = (["", "Did ", "CPR+", "("][rng.below(4)], ["", " work", ")", "/"][rng.below(4)])
  for (ending, has_plus) in [
    ("", false),
    ("s", false),
    ("+", true),
    (" +", true),
    (" Plus", true),
  ] {
    text = "{before}{word}{ending}{after}"
    expect has_title(text, "{word}+") == has_plus
    expect has_title(text, word)
  }
}

test "the index finds a title exactly if comparing them one by one would" (seed: u64) {
  var rng = random.new(seed)
  titles = List.filled_by(3, i => Title(draw_text(edit rng, 3 + 2 * i)))
  keys = titles.flat_map(title => title.keys()).sorted()
  for _ in 0..50 {
    words = Words(draw_text(edit rng, 20))
    expect mentions_indexed(words, from => keys.filter(key => key >= from).min())
      == titles.any(title => mentions(words, title))
  }
}
