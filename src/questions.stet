// What the center may ask a visitor. Programs share these, so that each is asked only once.
import json { Json }

const id_characters = ascii_set("abcdefghijklmnopqrstuvwxyz0123456789_-")

// The center's own name for a question, an option or a program.
pub type Id = Text
  where 1 <= it.size <= 64 and it.bytes.all(byte => id_characters.has(byte)),
    "must be 1 to 64 of a-z, 0-9, _ and -"

pub type Wording = Text
  where not it.is_blank() and it.size <= 500, "must have some text, of at most 500 bytes"

pub type Options = List<Id>
  where 1 <= it.size <= 50 and Set.of(it).size == it.size, "must list 1 to 50 different options"

// Whether a question is asked once, or once for each person.
pub type Subject = household | person

pub type Kind = yes_no | choice(Options) | whole_number | money

pub data Question { text: Wording, about: Subject, kind: Kind, unit: Wording? = none }
pub Question is Json

// Returns none if the answer is a number.
pub fn Kind.options(self) -> Options? {
  match self {
    :yes_no => ["yes", "no"]
    :choice(options) => options
    :whole_number | :money => none
  }
}

// Whether an answer to one is an answer to the other, because only their wording differs.
pub fn Question.means_same_as(self, other: Question) -> Bool {
  Question { ..self, text: other.text } == other
}
