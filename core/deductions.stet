// Decides how much of each requested deduction may be taken.

import ./terms { Clause, Listed, Money, Percent, Terms, whole_in_units }

// A deduction that the office asks for. Its category is matched exactly.
pub data Request { category: Text, amount: Money }

pub type Ruling =
  | allowed
  // Its category is allowed, but only some of it, or none, fits under the cap.
  | capped
  | forbidden
  // No clause allows its category.
  | not_in_contract

// One request, and what became of it. The clause is the one that allows or forbids its category.
pub data Deduction { request: Request, taken: Money, ruling: Ruling, clause: Clause? }

// The most that can be deducted this month.
pub data Cap { percent: Percent, amount: Money, clause: Clause }

pub spec fn may_deduct(terms: Terms, category: Str) -> Bool {
  terms.allowed.any(listed => listed.category == category)
    and not terms.forbidden.any(listed => listed.category == category)
}

pub spec fn is_within_cap(terms: Terms, deducted: Int, gross: Int) -> Bool {
  limit = terms.deduction_limit else return deducted == 0
  deducted * 10_000 <= gross * limit.percent.units
}

// The cap has the contract's percentage and clause, and is that share of the gross, rounded down.
pub spec fn is_cap_of(cap: Cap?, terms: Terms, gross: Int) -> Bool {
  limit = terms.deduction_limit else return cap is none
  cap is some(shown)
    and shown.percent == limit.percent
    and shown.clause == limit.clause
    and shown.amount == gross * limit.percent.units / 10_000
}

// Each line's ruling says what was taken and why. A request is only cut once the cap is used up.
pub spec fn are_explained(terms: Terms, lines: [Deduction], cap: Int) -> Bool {
  every at, line in lines {
    is_explained(terms, line, cap - lines[..at].sum(earlier => earlier.taken))
  }
}

spec fn is_explained(terms: Terms, line: Deduction, room: Int) -> Bool {
  category = line.request.category
  is_permitted = may_deduct(terms, category) and cites(line, terms.allowed)
  match line.ruling {
    :allowed => is_permitted and line.taken == line.request.amount
    :capped => is_permitted and line.taken == room and room < line.request.amount
    :forbidden => line.taken == 0 and cites(line, terms.forbidden)
    :not_in_contract => line.taken == 0
      and line.clause is none
      and not (terms.allowed + terms.forbidden).any(listed => listed.category == category)
  }
}

spec fn cites(line: Deduction, listings: [Listed]) -> Bool {
  listings.any(listed => listed.category == line.request.category and line.clause == listed.clause)
}

// The amount is rounded down, since rounding up would pass the cap. It's none if the contract has
// no cap, and then nothing can be deducted.
pub fn cap_for(terms: Terms, gross: Money) -> Cap? {
  claim is_within_cap(terms, result?.amount else 0, gross)
  claim not is_within_cap(terms, (result?.amount else 0) + 1, gross)
  claim is_cap_of(result, terms, gross) and (result?.amount else 0) <= gross

  limit = try terms.deduction_limit
  amount = gross.mul_div(limit.percent.units, whole_in_units, :floor) else never
  Cap { percent: limit.percent, amount, clause: limit.clause }
}

// Returns a line for each request. Earlier ones have the first call on the cap.
pub fn decide(terms: Terms, requests: [Request], cap: Money) -> List<Deduction> {
  claim result.map(line => line.request) == requests
  claim every line in result { line.taken <= line.request.amount }
  claim every line in result { line.taken == 0 or may_deduct(terms, line.request.category) }
  claim are_explained(terms, result, cap)
  claim every at in 0..=result.size { result[..at].sum(line => line.taken) <= cap }

  // All that's allowed is taken, up to the cap.
  claim result.sum(line => line.taken)
    == min(cap, requests.sum(request => if may_deduct(terms, request.category) {
      request.amount
    } else {
      0
    }))

  var lines = List<Deduction>(), room = cap
  for request in requests {
    line = decide_one(terms, request, room)
    room -= line.taken
    lines.push(line)
  }

  lines
}

fn decide_one(terms: Terms, request: Request, room: Money) -> Deduction {
  if terms.forbidden.first_where(listed => listed.category == request.category) is some(ban) {
    return Deduction { request, taken: 0, ruling: :forbidden, clause: ban.clause }
  }

  permit = terms.allowed.first_where(listed => listed.category == request.category)
    else return Deduction { request, taken: 0, ruling: :not_in_contract, clause: none }

  Deduction {
    request,
    taken: min(request.amount, room),
    ruling: if request.amount <= room { :allowed } else { :capped },
    clause: permit.clause,
  }
}
