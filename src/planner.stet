// Chooses several twins, a step at a time. Each step is priced with all the earlier ones open.
import ./roster { Roster }
import ./tally { Request, Tally, TwinTally }
import ./term { Pair, Section, SectionId }

// One twin, or one of each section of a pair.
pub data Step {
  sections: List<SectionId>,
  places: List<u16>,  // What each section's twin opens, after the earlier steps.
  effect: TwinTally,
}

pub data Plan {
  steps: List<Step>,
  before: Tally,  // With none of the steps.
  after: Tally,   // With all of them.
}

// Chooses at most `count` twins. Every step is priced on the request's lotteries.
pub fn plan(take roster: Frozen<Roster>, request: Request, count: Int) -> Plan {
  require count >= 1
  claim result.steps.sum(step => step.sections.size) <= count
  claim every step in result.steps { step.effect.rescued > step.effect.displaced }

  var survey = Survey.new(roster, request, count), steps = List<Step>(), left = count
  before = copy survey.tally
  while best_candidate(survey.candidates) is some(best) {
    left -= best.sections.size
    places = best.sections.map(id => roster.sections[id].twin_places())
    roster.edit_value(grown => grown.add_twins(best.sections))
    steps.push(Step { sections: best.sections, places, effect: best.effect })
    survey = Survey.new(roster, request, left)
  }

  Plan { steps, before, after: survey.tally }
}

// A step that a plan could take next.
data Candidate { sections: List<SectionId>, effect: TwinTally }

// A term's lotteries as it stands, and every step that's allowed next.
type Survey { tally: Tally, candidates: List<Candidate> }

spec fn has_room(sections: [Section], id: SectionId) -> Bool {
  sections.get(id) is some(section) and section.extra > 0 and section.capacity_with(1) <= 65_534
}

spec fn is_allowed(sections: [Section], pair: Pair) -> Bool {
  pair.is_named_in(sections) and has_room(sections, pair.earlier) and has_room(sections, pair.later)
}

// `left` is how many more twins the plan may have.
fn Survey.new(roster: Frozen<Roster>, request: Request, left: Int) -> Survey {
  claim every candidate in result.candidates { 1 <= candidate.sections.size <= min(left, 2) }
  claim every candidate in result.candidates {
    every id in candidate.sections { has_room(roster.sections, id) }
  }

  claim every id: SectionId {
    if left >= 1 and has_room(roster.sections, id) {
      result.candidates.any(
        candidate => candidate.sections == [id] and result.tally.twins.get(id) == candidate.effect
      )
    }
  }

  claim every pair: Pair {
    if left >= 2 and is_allowed(roster.sections, pair) {
      result.candidates.any(candidate => candidate.sections == [pair.earlier, pair.later])
    }
  }

  pairs: List<Pair> = if left >= 2 { allowed_pairs(roster.sections) } else { [] }
  totals = tally.run(roster, Request { ..request, try_twins: left >= 1, pairs })

  // This order settles ties.
  var candidates = List<Candidate>()
  for id, section in roster.sections {
    if left >= 1 and section.can_have_twin() {
      candidates.push(Candidate { sections: [u32(id)], effect: totals.twins[id] })
    }
  }

  for at, pair in pairs {
    candidates.push(Candidate { sections: [pair.earlier, pair.later], effect: totals.pairs[at] })
  }

  Survey { tally: totals, candidates }
}

fn allowed_pairs(sections: [Section]) -> List<Pair> {
  claim every pair: Pair { result.has(pair) == is_allowed(sections, pair) }

  term.pairs(sections)
    .filter(pair => sections[pair.earlier].can_have_twin() and sections[pair.later].can_have_twin())
}

// Whether it has the greater net gain per twin.
spec fn Candidate.beats(self, other: Candidate) -> Bool {
  (@effect.rescued - @effect.displaced) * other.sections.size
    > (other.effect.rescued - other.effect.displaced) * @sections.size
}

// The first of those that gain the most per twin, or none if none gains.
fn best_candidate(candidates: [Candidate]) -> Candidate? {
  proved require every candidate in candidates { 1 <= candidate.sections.size <= 2 }
  claim (result is none)
    == every candidate in candidates { candidate.effect.rescued <= candidate.effect.displaced }
  claim if result is some(best) {
    best.effect.rescued > best.effect.displaced
      and (every candidate in candidates { not candidate.beats(best) })
      and any at, candidate in candidates {
        candidate == best and every earlier in 0..at { best.beats(candidates[earlier]) }
      }
  }

  // The gain for two twins is a whole number.
  best = try candidates.max_by(candidate => candidate.effect.gain() * (2 / candidate.sections.size))
  if best.effect.gain() > 0 { best } else { none }
}
