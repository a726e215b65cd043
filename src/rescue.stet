// Runs one lottery again with each section that could be added, 511 at a time.
//
// Every lane has the same order and its own added section, but for lane 0, which has none. So all
// the lanes serve the same student at each turn, and one AND of masks says in which of them a
// timetable is open.
part rescue/pairs, proofs/pairs, proofs/rescue

import cpu/simd512
import ./batch { Fill, fills_before }
import ./counters { Mask, Total, all_if, differing, is_on, lanes }
import ./draws { has_each_once }
import ./ledger { Ledger }
import ./model
import ./options { OptionId, Options }
import ./proofs/stages { Stage, are_runs_of }
import ./search { Run }
import ./term { Pair, Section, SectionId, max_places_with_twins }

// Turns that need fallbacks come in runs, so each fetches those of the student this far ahead.
const look_ahead = 3

// What a twin, or a pair's twins, did in one lottery.
pub data Effect {
  rescued: Int = 0,    // Students who miss a required course without it, and none with it.
  displaced: Int = 0,  // The reverse.
}

pub fn Effect.gain(self) -> Int { @rescued - @displaced }

pub data TwinEffect { section: SectionId, effect: Effect = Effect {} }

// How many of the students before `end` miss a required course in the first run, and not the
// second.
pub spec fn better_off(options: Options, first: Run, second: Run, end: Int) -> Int {
  opaque

  range_list(0, end).count(
    turn => first.misses_required(options, turn) and not second.misses_required(options, turn)
  )
}

// This is what running the whole week again gives, where `twinned` is `run` with the twins open.
pub spec fn Effect.is_right(self, options: Options, run: Run, twinned: Run) -> Bool {
  opaque

  @rescued == better_off(options, run, twinned, run.order.size)
    and @displaced == better_off(options, twinned, run, run.order.size)
}

// The same, with `extra` more places in the section.
pub spec fn TwinEffect.is_right(self, options: Options, run: Run, extra: u16) -> Bool {
  @effect.is_right(options, run, run.with_twin(@section, extra))
}

// Each effect is right and comes just once, and a twin that's left out rescues and displaces
// nobody.
pub spec fn are_the_effects(
  effects: [TwinEffect],
  options: Options,
  run: Run,
  extras: [u16],
) -> Bool {
  opaque

  (every effect in effects {
    extras.get(effect.section) is some(extra) and effect.is_right(options, run, extra)
  })
    and (every later in 0..effects.size {
      every earlier in 0..later { effects[earlier].section != effects[later].section }
    })
    and every section: SectionId {
      section >= extras.size
        or effects.any(effect => effect.section == section)
        or TwinEffect { section }.is_right(options, run, extras[section])
    }
}

// A twin changes nothing while its section has places. `turn` is the first at which that's full.
type Twin { section: SectionId, places: u16, turn: Size }

// The scratch space for one thread's reruns.
pub type Reruns {
  pub readonly places: List<u16>,
  pub readonly extras: List<u16>,
  pub readonly pairs: List<Pair>,
  full_from_start: List<SectionId>,
  ledger: Ledger,

  // The lanes after lane 0, each with a twin or a pair. Tests lower this, to get many passes.
  lanes_per_pass: Int where 1 <= it < lanes = lanes - 1,
}

pub spec fn Reruns.is_for(self, options: Options) -> Bool {
  opaque

  @ledger.is_for(options, @places)
    and are_places(@places, @extras)
    and are_the_empty_ones(@full_from_start, @places)
}

pub fn Reruns.new(sections: [Section], options: Options, pairs: [Pair] = []) -> Reruns {
  claim result.is_for(options) and result.places == sections.map(section => u16(section.capacity))
  claim result.extras == sections.map(section => section.twin_places()) and result.pairs == pairs

  places = sections.map(section => u16(section.capacity))
  var full_from_start = List<SectionId>()
  for id, count in places {
    if count == 0 { full_from_start.push(u32(id)) }
  }

  // A single twin only opens once its section is full, but a pair's are open from the start.
  extras = sections.map(section => section.twin_places())
  var most_left = List.filled_by(places.size, id => max(places[id], extras[id]))
  for pair in pairs {
    for id in [pair.earlier, pair.later] { most_left[id] = places[id] + extras[id] }
  }

  Reruns {
    places,
    extras,
    pairs,
    full_from_start,
    ledger: Ledger.new(sections, options, most_left),
  }
}

// Returns the effect of each twin whose section is ever full. `order` has each turn's favorite, and
// `fills` are from a run of it with no section added.
pub fn Reruns.effects(
  edit self,
  options: Options,
  order: [OptionId],
  fills: [Fill],
) -> List<TwinEffect> {
  spec run = Run.new(options, old @places, order)
  proved require @is_for(options)
    and order.size == options.students.size
    and has_each_once(order, 0)
  proved require fills == fills_before(run.model, order.size)
  claim are_the_effects(result, options, run, @extras)
  claim @is_for(options) and @places == old @places and @extras == old @extras

  proof a_fair_order_makes_a_run(options, @places, order)
  twins =
    find_twins(@full_from_start, fills, @extras, proof_only(Experiment { options, run, twins: [] }))
  spec whole = Experiment { options, run, twins }
  var found = List<TwinEffect>(), start = Checkpoint { turn: 0, places: copy @places }
  while found.size < twins.size {
    invariant @ledger.is_for(options, @places) and start.is_of(run) and found.size <= twins.size
    invariant found.size == twins.size or start.turn <= twins[found.size].turn

    chunk = twins[found.size..].first_items(@lanes_per_pass)
    experiment: ProofOnly<Experiment> = proof_only(Experiment { options, run, twins: chunk })
    found.append(match options.layout.fixed_width() {
      5 => rerun<5>(options, order, chunk, edit start, edit @ledger, experiment)
      7 => rerun<7>(options, order, chunk, edit start, edit @ledger, experiment)
      else => rerun<0>(options, order, chunk, edit start, edit @ledger, experiment)
    })
  }

  proof whole.has_all_the_effects(found, @extras)
  found
}

// The twins that could change the week, in the order that their sections fill.
fn find_twins(
  full_from_start: [SectionId],
  fills: [Fill],
  extras: [u16],
  experiment: ProofOnly<Experiment>,
) -> List<Twin> {
  spec run = experiment.run
  proved require experiment.is_valid() and fills == fills_before(run.model, run.order.size)
  proved require are_places(run.model.places, extras)
    and are_the_empty_ones(full_from_start, run.model.places)
  claim Experiment { ..experiment, twins: result }.is_valid()
    and are_all_the_twins(result, run, extras)

  var candidates = List<Twin>()
  candidates.reserve(full_from_start.size + fills.size)
  for section in full_from_start {
    candidates.push(Twin { section, places: extras[section], turn: 0 })
  }

  for fill in fills {
    candidates.push(Twin {
      section: fill.section,
      places: extras[fill.section],
      turn: Int(fill.turn) + 1,
    })
  }

  prove candidates == twins_of(full_from_start, fills, extras)
  proof experiment.finds_every_full_section(full_from_start, extras)
  proof experiment.needs_no_empty_twins(candidates, extras)
  candidates.retain(twin => twin.places > 0)
  candidates
}

// The places that are left before a turn, with no section added.
type Checkpoint { turn: Size, places: List<u16> }

// In each lane, the students so far who have fared differently than in lane 0.
// Picking a total by its index is faster than picking between two fields.
type Changes { totals: [Total; 2] }
type Change = displaced | rescued

spec fn Changes.count(self, change: Change, lane: Int) -> Int { @totals[Int(change)].in_lane(lane) }

fn Changes.new(turns: Size) -> Changes {
  claim every lane in 0..lanes {
    result.count(:rescued, lane) == 0 and result.count(:displaced, lane) == 0
  }

  Changes { totals: [Total.new(turns), Total.new(turns)] }
}

// Counts a student who misses a required course in these lanes.
inline fn Changes.add(edit self, missing: Mask) {
  claim every lane in 0..lanes {
    (before, after) = (is_on(missing, 0), is_on(missing, lane))
    @count(:rescued, lane) == (old self).count(:rescued, lane) + Int(before and not after)
      and @count(:displaced, lane) == (old self).count(:displaced, lane) + Int(after and not before)
  }

  missed_before = counters.has(missing, 0)
  change: Change = if missed_before { :rescued } else { :displaced }
  @totals[Int(change)].add(differing(missing, all_if(missed_before)))
}

// Returns the effects in the `count` lanes after lane 0.
fn Changes.finish(edit self, count: Size) -> List<Effect> {
  proved require count < lanes
  claim result.size == count and every at, effect in result {
    effect.rescued == (old self).count(:rescued, at + 1)
      and effect.displaced == (old self).count(:displaced, at + 1)
  }

  rescued = @totals[Int(Change.rescued)].finish()
  displaced = @totals[Int(Change.displaced)].finish()
  List.filled_by(count, i => Effect { rescued: rescued[i + 1], displaced: displaced[i + 1] })
}

// Runs the rest of the week from `start`, and moves that up to the last twin's turn.
simd fn rerun<n>(
  options: Options,
  order: [OptionId],
  twins: [Twin],
  edit start: Checkpoint,
  edit ledger: Ledger,
  experiment: ProofOnly<Experiment>,
) -> List<TwinEffect> {
  proved require options.layout.suits(n)
    and experiment.is_about(options, order)
    and experiment.twins == twins
  proved require 0 < twins.size < lanes
    and start.is_of(experiment.run)
    and start.turn <= twins[0].turn
  proved require ledger.is_for(options, experiment.run.model.places)
  claim result.size == twins.size
    and every at, effect in result { experiment.has_effect(at, effect) }
  claim start.is_of(experiment.run) and start.turn == twins[twins.size - 1].turn
  claim ledger.is_for(options, experiment.run.model.places)

  simd512.enable()
  var changes = Changes.new(order.size)
  var turn = start.turn
  proof experiment.starts_alike(turn, changes)
  ledger.reset(start.places, proof_only(experiment.stage(0, turn)))
  for added in 0..twins.size + 1 {
    spec stage = experiment.stage(min(added, twins.size), turn)

    invariant ledger.follows(stage) and experiment.has_counted(stage, changes)
    invariant if added == twins.size { turn == twins[twins.size - 1].turn }
    invariant if added > twins.size {
      start.is_of(experiment.run) and start.turn == twins[twins.size - 1].turn
    }

    proof experiment.turns_rise(added)
    if added == twins.size {
      start = Checkpoint {
        turn,
        places: ledger.places_in_lane_0(proof_only(experiment.stage(added, turn))),
      }
    }

    end = if added < twins.size { twins[added].turn } else { order.size }
    serve_turns<n>(
      options,
      order,
      turn,
      end,
      edit ledger,
      edit changes,
      experiment,
      proof_only(experiment.stage(added, turn)),
    )
    turn = end
    if twins.get(added) is some(twin) {
      proof experiment.adds_a_twin(added, changes)
      ledger.reopen(
        twin.section,
        added + 1,
        twin.places,
        proof_only(experiment.stage(added, turn)),
        proof_only(experiment.stage(added + 1, turn)),
      )
    }
  }

  proof experiment.ends(changes)
  effects = changes.finish(twins.size)
  List.filled_by(twins.size, i => TwinEffect { section: twins[i].section, effect: effects[i] })
}

// Serves the students from `first` to `end`, and counts those who fare differently than in lane 0.
inline fn serve_turns<n>(
  options: Options,
  order: [OptionId],
  first: Size,
  end: Size,
  edit ledger: Ledger,
  edit changes: Changes,
  experiment: ProofOnly<Experiment>,
  stage: ProofOnly<Stage>,
) {
  proved require options.layout.suits(n)
    and identical(stage.options, options)
    and stage.order == order
  proved require stage.turn == first and first <= end <= order.size
  proved require ledger.follows(stage) and experiment.has_counted(stage, changes)
  claim ledger.follows(stage.at(end)) and experiment.has_counted(stage.at(end), changes)

  var turn = first
  loop {
    // Every lane's places, and its rescued and displaced so far, are those of its own whole week.
    invariant turn <= end
      and ledger.follows(stage.at(turn))
      and experiment.has_counted(stage.at(turn), changes)

    spec from = turn
    turn = ledger.serve_alike<n>(options, order, turn, end, proof_only(stage.at(turn)))
    proof experiment.counts_nobody_alike(stage.at(from), changes, turn)
    if turn == end { return }

    if turn + look_ahead < order.size { options.prefetch_fallbacks<n>(order[turn + look_ahead]) }
    missing = ledger.serve<n>(options, order[turn], proof_only(stage.at(turn)))
    spec counted = changes
    changes.add(missing)
    proof experiment.counts_one_more(stage.at(turn), counted, changes)
    turn += 1
  }
}
