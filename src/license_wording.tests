// What the check of wording refuses, as own words, a duty's statement and a skill's name.
import server/scenarios { TestClient }
import ./scenes { logged_in, with_ann }
import ./steps { approve_own_words, duty_json, name_json, resume_with, reword, save_entry }

with scenarios

fn list_license(admin: TestClient, id: Str, name: Str) {
  save_entry(admin, "licenses/{id}", name_json(name))
}

// Sends the words in each of the three ways, and returns each reply's status and any error.
fn verdicts(ann: TestClient, admin: TestClient, words: Str) -> List<Text> {
  replies = [
    reword(ann, words),
    admin.put("/catalog/duties/tried", duty_json(words)),
    admin.put("/catalog/skills/tried", name_json(words)),
  ]

  replies.map(reply => {
    if reply.status() < 400 {
      "{reply.status()}"
    } else {
      "{reply.status()} {reply.text_at("error")}"
    }
  })
}

const refused: List<Text> = ["400 names_license", "400 names_license", "400 names_license"]
const accepted: List<Text> = ["204", "200", "200"]

test "a license's initials and the rest of its name are each refused" {
  with_ann((ann, _) => {
    admin = logged_in("admin")
    both: List<Text> = ["Served as an EMT", "Served as an Emergency Medical Technician"]
    cases: List<(Text, List<Text>)> = [
      (
        "Emergency Medical Technician - Basic (EMT-B)",
        ["Served as an EMT-B", "Served as an Emergency Medical Technician - Basic"],
      ),
      ("EMT – Emergency Medical Technician", both),
      ("Emergency Medical Technician, EMT", both),
      ("EMT: Emergency Medical Technician", both),
      ("Emergency Medical Technician [EMT]", both),
      ("Texas Emergency Medical Technician (EMT)", ["Served as an EMT"]),
      ("Licensed Practical/Vocational Nurse (LPN)", ["Worked as an LPN"]),
    ]

    for (name, texts) in cases {
      list_license(admin, "emt", name)
      for words in texts { expect verdicts(ann, admin, words) == refused }
    }
  })
}

test "a part of a license's name that isn't its initials is no name by itself" {
  with_ann((ann, _) => {
    admin = logged_in("admin")
    list_license(admin, "pilot", "Pilot (Commercial)")
    list_license(admin, "crane", "Crane Operator (OR)")
    expect verdicts(ann, admin, "Repaired commercial trucks or trailers") == accepted
  })
}

const team_leader = "Served as E-5 team leader in the motor pool"

fn list_trade_licenses(admin: TestClient) {
  list_license(admin, "ase", "Automotive Service Excellence (ASE)")
  list_license(admin, "a-and-p", "Airframe and Powerplant (A&P)")
  list_license(admin, "firefighter", "Firefighter")
}

test "a pay grade or part of a word doesn't join its neighbor to spell a license" {
  with_ann((ann, _) => {
    admin = logged_in("admin")
    approve_own_words(ann, team_leader)
    list_trade_licenses(admin)
    expect ann.get("/me/resume").body == resume_with(team_leader)
    for words in [
      team_leader,
      "Serviced the engines of a P-3 Orion",
      "Kept the document register, editing entries daily",
      "Helped soldiers register educational benefits",
    ] {
      expect verdicts(ann, admin, words) == accepted
    }
  })
}

test "a license that's spaced out or joined to other words is refused" {
  with_ann((ann, _) => {
    admin = logged_in("admin")
    list_trade_licenses(admin)
    for words in [
      "Worked as an ASE mechanic",
      "Worked as an A & P mechanic",
      "Served as an E.M.T.",
      "Served as an E M T",
      "Served as an EMT-1",
      "Served as an Emergency Medical Technician-Basic",
      "Served as a fire fighter",
      "Recertified welders",
      "L I C E N S E D mechanic",
    ] {
      expect verdicts(ann, admin, words) == refused
    }
  })
}

test "a hyphen after a number or before a word still makes two words" {
  with_ann((ann, _) => {
    admin = logged_in("admin")
    list_license(admin, "do", "Doctor of Osteopathy (DO)")
    list_license(admin, "ase", "Automotive Service Excellence (ASE)")
    for (hyphenated, joined) in [
      ("Printed 3-D O-rings", "Printed 3D O-rings"),
      ("Sent orders as e-mail", "Sent orders as email"),
    ] {
      expect verdicts(ann, admin, hyphenated) == refused
      expect verdicts(ann, admin, joined) == accepted
    }
  })
}
