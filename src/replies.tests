import ./samples { between, exactly, option }

test "a reply leaves the values that are still possible" {
  expect Reply.no.to_answer(:yes_no, none) == Answer { value: option("no") }
  expect Reply.exactly(12.5).to_answer(:money, none) == Answer { value: exactly(12.5) }
  expect Reply.range(Range { max: 17 }).to_answer(:whole_number, none).value == between(0, 17)
}

test "a range that can't be narrowed is kept, and one that isn't known after all is dropped" {
  earlier = Answer { value: between(800, 1200) }
  expect Reply.cant_narrow.to_answer(:money, earlier) == Answer { ..earlier, is_final: true }
  expect Reply.dont_know.to_answer(:money, earlier) == Answer { value: :unknown, is_final: true }
}

test "a reply has to fit its question" {
  expect Reply.no.to_answer(:money, none) fails BadReply.wrong_kind
  expect Reply.exactly(0).to_answer(:yes_no, none) fails BadReply.wrong_kind
  expect Reply.yes.to_answer(:choice(["rent", "own"]), none) fails BadReply.no_such_option
  expect Reply.exactly(17.5).to_answer(:whole_number, none) fails BadReply.not_whole
  expect Reply.cant_narrow.to_answer(:money, none) fails BadReply.nothing_to_narrow
}
