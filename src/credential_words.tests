fn has_credential(text: Str) -> Bool { speaks_of_credentials(Words(text)) }

test has_credential {
  "LICENSED driver"              => true
  "Held a licence"               => true
  "Board-certified welder"       => true
  "Worked as a registered nurse" => true
  "Lícensed"                     => true
  "Recertified as medic"         => true
  "Was relicensed"               => true
  "Reaccredited the clinic"      => true
  "Reregistered as a nurse"      => true
  "BoardCertified welder"        => true
  "L.I.C.E.N.S.E.D."             => true
  "Certi-fied"                   => true
  "Raised the public ensign"     => false
  "Military police NCO"          => false
  "Kept a register of parts"     => false
  "Drove heavy trucks"           => false
  ""                             => false
}

test "nothing that's written around a credential hides it" (before: Text, after: Text) {
  word = each("licensed", "LICENCE", "Certified", "accredited", "credentials", "registered")
  expect has_credential("{before}{word}{after}")
}

const credentials = [
  "license", "licenses", "licensed", "licensing", "licensee", "licensure", "licence", "licenced",
  "certify", "certifies", "certified", "certifying", "certificate", "certificated",
  "certifications", "accredited", "accrediting", "accreditation", "credentials", "credentialed",
  "credentialing", "registered",
]

test "a credential that's cut anywhere counts, unless the piece after a space is a longer word" {
  word = each(credentials)
  for at in 1..word.size {
    (head, tail) = (word[..at], word[at..])
    for gap in [" ", ", ", " - ", "\u{a0}"] {
      expect has_credential("Was {head}{gap}{tail} there")
      expect has_credential("Was {head}{gap}{tail}-level")
      expect has_credential("Was {head}{gap}{tail}ward there") == has_credential(head)
    }

    for gap in ["-", ".", "\u{200b}"] { expect has_credential("Was {head}{gap}{tail}ward") }
  }
}
