fn speaks_of_credentials(text: Str) -> Bool { Words(text).speaks_of_credentials() }

test speaks_of_credentials {
  "LICENSED driver"              => true
  "Held a licence"               => true
  "Board-certified welder"       => true
  "Worked as a registered nurse" => true
  "Lícensed"                     => true
  "Kept a register of parts"     => false
  "Drove heavy trucks"           => false
  ""                             => false
}

fn mentions(text: Str, title: Str) -> Bool { Words(text).mentions(Words(title)) }

test mentions {
  "Worked as an EMT", "emt"            => true
  "Worked as an E.M.T.", "EMT"         => true
  "EMT-level care", "E.M.T."           => true
  "One of two paramedics", "Paramedic" => true
  "Emergency  medical-technician", "Emergency Medical Technician" => true
  "Learned to turn wrenches", "RN"     => false
  "Performed repairs", "PE"            => false
  "Gave emergency medical care", "Emergency Medical Technician" => false
  "Drove trucks", "?"                  => false
}
