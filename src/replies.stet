// The ways that a visitor can reply to a question, and the answer that each one leaves.
import json { Json }
import ./answers { Answer, Number, Range, Value }
import ./questions { Id, Kind, Options }

pub type Reply =
  | yes
  | no
  | option(Id)
  | one_of(Options)
  | exactly(Number)
  | range(Range)
  | dont_know
  | cant_narrow  // The earlier answer stands, and is as precise as it will get.

pub Reply is Json

pub type BadReply = wrong_kind | no_such_option | not_whole | nothing_to_narrow

pub fn Reply.to_answer(self, kind: Kind, earlier: Answer?) -> Answer {
  // Not knowing is always accepted, and leaves no value behind, not even an earlier one.
  claim if self is :dont_know { succeeds and result.value is :unknown and result.is_final }

  match self {
    :yes => chosen(["yes"], kind)
    :no => chosen(["no"], kind)
    :option(option) => chosen([option], kind)
    :one_of(options) => chosen(options, kind)
    :exactly(number) => measured(Range { min: number, max: number }, kind)
    :range(range) => measured(range, kind)
    :dont_know => Answer { value: :unknown, is_final: true }
    :cant_narrow => Answer {
      value: earlier?.value else fail BadReply.nothing_to_narrow,
      is_final: true,
    }
  }
}

fn chosen(options: Options, kind: Kind) -> Answer {
  offered = kind.options() else fail BadReply.wrong_kind
  if not options.all(option => offered.has(option)) { fail BadReply.no_such_option }
  Answer { value: :one_of(options) }
}

fn measured(range: Range, kind: Kind) -> Answer {
  if kind.options() is not none { fail BadReply.wrong_kind }
  if kind is :whole_number and not range.is_whole() { fail BadReply.not_whole }
  Answer { value: :number(range) }
}
