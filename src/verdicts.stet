// Logic with a third value, for what the answers leave open.
import json { Json }

pub type Verdict = yes | no | open
pub Verdict is Json

// Whether this verdict is safe to give, when `fact` is how things really are.
pub spec fn Verdict.allows(self, fact: Bool) -> Bool {
  match self {
    :yes => fact
    :no => not fact
    :open => true
  }
}

pub fn Verdict.of(is_certain: Bool, is_possible: Bool) -> Verdict {
  if is_certain { :yes } else if is_possible { :open } else { :no }
}

pub fn Verdict.opposite(self) -> Verdict { Verdict.of(self is :no, self is not :yes) }

pub fn both(a: Verdict, b: Verdict) -> Verdict {
  Verdict.of(a is :yes and b is :yes, a is not :no and b is not :no)
}

pub fn all_of(parts: [Verdict]) -> Verdict {
  Verdict.of(parts.all(part => part is :yes), parts.all(part => part is not :no))
}

pub fn any_of(parts: [Verdict]) -> Verdict {
  Verdict.of(parts.any(part => part is :yes), parts.any(part => part is not :no))
}
