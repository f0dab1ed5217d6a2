// A meeting goes through these stages in order. It opens with the talks.

pub table Stage | label: Str {
  draft         | "Draft"
  first_round   | "First round"
  talks         | "Talks"
  second_round  | "Second round"
  closed        | "Results"
}

pub table Stage.next(self) -> Stage? {
  :draft        => :first_round
  :first_round  => :talks
  :talks        => :second_round
  :second_round => :closed
  :closed       => none
}

pub fn Stage.has_opened(self) -> Bool { self is :talks | :second_round | :closed }

pub type Round = first | second

// The round that can be answered at this stage.
pub table Stage.open_round(self) -> Round? {
  :first_round  => :first
  :second_round => :second
  else          => none
}
