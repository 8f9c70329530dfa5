import ./samples { between, exactly, option }

test "a reply leaves the values that are still possible" {
  expect Reply.no.to_answer(:yes_no, none) == Answer { value: option("no") }
  expect Reply.exactly(12.5).to_answer(:money, none) == Answer { value: exactly(12.5) }
  expect Reply.range(Ends { max: 17 }).to_answer(:whole_number, none).value == between(0, 17)
}

test "not narrowing keeps any earlier answer, and not knowing a rough one, as the visitor's own" {
  (kind, value, is_exact): (Kind, Value, Bool) = each(
    (:money, between(800, 1200), false),
    (:money, between(0, 0.01), false),
    (:whole_number, exactly(0), true),
    (:yes_no, option("no"), true),
    (:choice(["rent", "own", "none"]), option("rent"), true),
    (:choice(["rent", "own", "none"]), :one_of(["rent", "own"]), false),
    (:money, :unknown, false),
  )

  earlier = Answer { value, is_final: each(false, true), is_shared: each(false, true) }
  expect Reply.cant_narrow.to_answer(kind, earlier) == Answer { value, is_final: true }
  expect Reply.dont_know.to_answer(kind, earlier)
    == Answer { value: if is_exact { :unknown } else { value }, is_final: true }
}

test "not knowing leaves no value where there was none" {
  expect Reply.dont_know.to_answer(:money, none) == Answer { value: :unknown, is_final: true }
}

test "a reply has to fit its question" {
  expect Reply.no.to_answer(:money, none) fails BadReply.wrong_kind
  expect Reply.exactly(0).to_answer(:yes_no, none) fails BadReply.wrong_kind
  expect Reply.yes.to_answer(:choice(["rent", "own"]), none) fails BadReply.no_such_option
  expect Reply.exactly(17.5).to_answer(:whole_number, none) fails BadReply.not_whole
  expect Reply.cant_narrow.to_answer(:money, none) fails BadReply.nothing_to_narrow
}
