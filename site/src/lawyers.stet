// The lawyers who appear in this court, and where else they have to be.
import json { Json }
import ./calendar { Span }

pub table Lawyer | title: Str {
  adeyemi        | "Ms. Adeyemi"
  brandt         | "Mr. Brandt"
  castillo       | "Ms. Castillo"
  dunmore        | "Mr. Dunmore"
  lindqvist      | "Ms. Lindqvist"
  mehta          | "Mr. Mehta"
  nakamura       | "Ms. Nakamura"
  oyelaran       | "Mr. Oyelaran"
  pike           | "Mr. Pike"
  quill          | "Ms. Quill"
}

pub Lawyer is Json

pub type Side = prosecution | defense

pub fn Lawyer.side(self) -> Side {
  match self {
    :adeyemi | :brandt | :castillo | :dunmore => :prosecution
    :lindqvist | :mehta | :nakamura | :oyelaran | :pike | :quill => :defense
  }
}

pub table Duty   | whereabouts: Str {
  juvenile_court | "in Juvenile Court"
  traffic_court  | "in Traffic Court"
  grand_jury     | "with the grand jury"
  jail_visits    | "at the county jail"
  appeal         | "arguing an appeal"
  other_trial    | "in another trial"
  leave          | "on leave"
  absence        | "away"
}

pub Duty is Json

// Time that a lawyer has promised elsewhere. It includes getting there and back.
pub data Engagement { lawyer: Lawyer, span: Span, duty: Duty }
pub Engagement is Json

// Whether this says all that the other does.
pub fn Engagement.includes(self, other: Engagement) -> Bool {
  @span.day == other.span.day
    and @lawyer == other.lawyer
    and @duty == other.duty
    and @span.start <= other.span.start
    and other.span.end <= @span.end
}

// An absence only says that a lawyer isn't here, so it may overlap anything.
pub fn clash(a: Engagement, b: Engagement) -> Bool {
  a.duty != :absence and b.duty != :absence and a.lawyer == b.lawyer and a.span.overlaps(b.span)
}

pub spec fn are_apart(engagements: [Engagement]) -> Bool {
  every later in 0..engagements.size {
    every earlier in 0..later { not clash(engagements[earlier], engagements[later]) }
  }
}

pub fn has_clash(engagements: [Engagement]) -> Bool {
  claim result == not are_apart(engagements)

  for at, engagement in engagements {
    if engagements[..at].any(other => clash(other, engagement)) { return true }
  }

  false
}
