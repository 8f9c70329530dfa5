import ./samples { at_least, exactly, food_aid, is_among, needing, option, said }

const photo_id = Document { name: "Photo ID" }
const pay_slips = Document { name: "Pay slips", for_each: at_least("wages", 0.01) }

// Food aid needs the first documents, and a program with no conditions needs the second.
fn asking_for(food: List<Document>, open: List<Document>) -> Map<Text, Program> {
  Map.of_pairs([
    ("food", Program { ..food_aid(), documents: food }),
    ("open", Program { ..needing([]), documents: open }),
  ])
}

test "a document that several programs need is listed once, and certain ones come first" {
  programs = asking_for([Document { name: "Lease" }, photo_id], [Document { name: "photo id " }])
  expect to_bring(programs, said([])) == [
    Item { name: "Photo ID", is_certain: true, for_household: true, programs: ["food", "open"] },
    Item { name: "Lease", for_household: true, programs: ["food"] },
  ]
}

test "a program that's ruled out adds nothing" {
  expect to_bring(asking_for([photo_id], []), said([("resident", 1, option("no"))])).is_empty()
}

test "a document is dropped only when the answers show that it isn't needed" {
  lease = Document { name: "Lease", when: is_among("resident", ["yes"]) }
  programs = asking_for([], [lease, pay_slips])
  unsure = said([("resident", 1, :unknown), ("wages", 1, exactly(0))])
  expect to_bring(programs, unsure).map(item => item.is_certain) == [false, false]

  sure = said([("resident", 1, option("no")), ("wages", 1, exactly(0)), ("people", 1, exactly(1))])
  expect to_bring(programs, sure).is_empty()
}

test "a personal document is for the members of each program's own household" {
  answers = said([
    ("people", 1, exactly(3)),
    ("wages", 1, exactly(0)),
    ("wages", 2, exactly(500)),
    ("shares_meals", 2, option("no")),
  ])
  expect to_bring(asking_for([pay_slips], []), answers)[0].people == [3]
  expect to_bring(asking_for([pay_slips], [pay_slips]), answers)[0].people == [2, 3]
}

test "one program's need for grandmother's ID doesn't hide another's for the household's" {
  answers = said([("people", 1, exactly(2)), ("age", 1, exactly(30)), ("age", 2, exactly(70))])
  for_seniors = Document { ..photo_id, for_each: at_least("age", 60) }
  expect to_bring(asking_for([photo_id], [for_seniors]), answers)
    != to_bring(asking_for([for_seniors], [for_seniors]), answers)
}
