import random

fn speaks_of_credentials(text: Str) -> Bool { Words(text).speaks_of_credentials() }

test speaks_of_credentials {
  "LICENSED driver"              => true
  "Held a licence"               => true
  "Board-certified welder"       => true
  "Worked as a registered nurse" => true
  "Lícensed"                     => true
  "Recertified as medic"         => true
  "Was relicensed"               => true
  "Reaccredited the clinic"      => true
  "Reregistered as a nurse"      => true
  "BoardCertified welder"        => true
  "L.I.C.E.N.S.E.D."             => true
  "Certi-fied"                   => true
  "Raised the public ensign"     => false
  "Military police NCO"          => false
  "Kept a register of parts"     => false
  "Drove heavy trucks"           => false
  ""                             => false
}

test "nothing that's written around a credential hides it" (before: Text, after: Text) {
  word = each("licensed", "LICENCE", "Certified", "accredited", "credentials", "registered")
  expect speaks_of_credentials("{before}{word}{after}")
}

fn mentions(text: Str, title: Str) -> Bool { Words(text).mentions(Title(title)) }

test mentions {
  "Worked as an EMT", "emt"                        => true
  "Worked as an E.M.T.", "EMT"                     => true
  "EMT-level care", "E.M.T."                       => true
  "One of two paramedics", "Paramedic"             => true
  "Emergency  medical-technician", "Emergency Medical Technician" => true
  "Learned to turn wrenches", "RN"                 => false
  "Performed repairs", "PE"                        => false
  "Gave emergency medical care", "Emergency Medical Technician" => false
  "Repaired commercial vans", "Pilot (Commercial)" => false
  "Operated a forklift", "Forklift (OSHA)"         => false
  "Drove a truck", "Aviation Mechanic (A)"         => false
  "Drove trucks", "?"                              => false
}

const title_words = ["Flight", "Medical", "Crane", "Boiler", "Technician", "Operator"]

test "a title is found however it's usually listed, and however it's then written" (seed: u64) {
  var rng = random.new(seed), words = copy title_words
  rng.shuffle(edit words)
  (first, rest) = (words[0], words[1..2 + rng.below(3)])
  initials = first.first_bytes(1) + rest.map(word => Text(word.first_bytes(1))).join("")
  joints = if rng.below(2) == 0 { [" ", "-"] } else { [" and ", " & "] }
  in_full = joints.map(joint => "{first}{joint}{rest.join(" ")}")
  for full in in_full {
    for listed in [
      "{full} ({initials})",
      "{initials} ({full})",
      "{full} ({initials}), Level 2",
      "{initials} - {full}",
      "{full} / {initials}",
    ] {
      for written in in_full + [initials] { expect mentions("Served as {written} abroad", listed) }
      expect not mentions("Did {first} work at level 2", listed)
    }
  }
}

test "a title that ends in a plus sign is found exactly if the plus is there too" (seed: u64) {
  var rng = random.new(seed)
  words = title_words[..] + ["A", "Security"]
  word = words[rng.below(words.size)]
  (before, after) = (["", "Did ", "CPR+", "("][rng.below(4)], ["", " work", ")", "/"][rng.below(4)])
  for (ending, has_plus) in [
    ("", false),
    ("s", false),
    ("+", true),
    (" +", true),
    (" Plus", true),
  ] {
    text = "{before}{word}{ending}{after}"
    expect mentions(text, "{word}+") == has_plus
    expect mentions(text, word)
  }
}

pub fn draw_text(edit rng: random.Rng, size: Size) -> Text {
  pieces = ["a", "a", "b", "ab", "s", "é", " ", " ", "+", "&", " and ", "("]
  List.filled_by(size, _ => Text(pieces[rng.below(pieces.size)])).join("")
}

test "the index finds a title exactly if comparing them one by one would" (seed: u64) {
  var rng = random.new(seed)
  titles = List.filled_by(3, i => Title(draw_text(edit rng, 3 + 2 * i)))
  keys = titles.flat_map(title => title.keys()).sorted()
  for _ in 0..50 {
    words = Words(draw_text(edit rng, 20))
    expect words.mentions_indexed(from => keys.filter(key => key >= from).min())
      == titles.any(title => words.mentions(title))
  }
}
