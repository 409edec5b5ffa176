// Vacates the hearings that an absence hits, and puts them back when it's undone.
import ./cases { Case, CaseNumber, has_lost_next }
import ./periods { Period }

pub fn vacate(edit cases: Map<CaseNumber, Case>, period: Period) {
  claim cases.keys() == (old cases).keys()
  claim every number, was in old cases {
    cases.get(number) is some(case)
      and if period.hits(was) { has_lost_next(was, case) } else { case == was }
  }

  for _, edit case in cases {
    if period.hits(case) { case.vacate() }
  }
}

pub spec fn is_reinstated(
  earlier: Map<CaseNumber, Case>,
  numbers: [CaseNumber],
  cases: Map<CaseNumber, Case>,
) -> Bool {
  cases.keys() == earlier.keys() and every number, was in earlier {
    if numbers.has(number) and was.vacated() is not none {
      cases.get(number) is some(case) and has_lost_next(case, was)
    } else {
      cases.get(number) == was
    }
  }
}

pub fn reinstate(edit cases: Map<CaseNumber, Case>, numbers: [CaseNumber]) {
  claim is_reinstated(old cases, numbers, cases)

  for number, edit case in cases {
    if numbers.has(number) { case.reinstate() }
  }
}
