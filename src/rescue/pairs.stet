// The same, with a twin of each section of a pair in each lane.
//
// One twin can change when the other's section fills, so both are there from the week's first turn.
part of rescue

// Returns the effect of each pair. `order` has each turn's favorite.
pub fn Reruns.pair_effects(edit self, options: Options, order: [OptionId]) -> List<Effect> {
  spec run = Run.new(options, old @places, order)
  proved require @is_for(options)
    and order.size == options.students.size
    and has_each_once(order, 0)
  claim result.size == @pairs.size and every at, effect in result {
    effect.is_right(options, run, run.with_pair(@pairs[at], @extras))
  }

  claim @is_for(options)
    and @places == old @places
    and @extras == old @extras
    and @pairs == old @pairs

  proof a_fair_order_makes_a_run(options, @places, order)
  experiment: ProofOnly<Experiment> = proof_only(Experiment { options, run, twins: [] })
  var found = List<Effect>()
  while found.size < @pairs.size {
    // The effects stay in step with the pairs from one pass to the next.
    invariant every at, effect in found {
      effect.is_right(options, run, run.with_pair(@pairs[at], @extras))
    }

    chunk = @pairs[found.size..].first_items(@lanes_per_pass)
    start_with_pairs(edit @ledger, @places, @extras, chunk, experiment)
    stage: ProofOnly<Stage> = proof_only(experiment.stage_of(chunk, @extras))
    effects = match options.layout.fixed_width() {
      5 => rerun_week<5>(options, order, chunk.size, edit @ledger, experiment, stage)
      7 => rerun_week<7>(options, order, chunk.size, edit @ledger, experiment, stage)
      else => rerun_week<0>(options, order, chunk.size, edit @ledger, experiment, stage)
    }

    found.append(effects)
  }

  found
}

// Begins the week with no twins in lane 0, and those of one pair in each lane after it.
fn start_with_pairs(
  edit ledger: Ledger,
  places: [u16],
  extras: [u16],
  pairs: [Pair],
  experiment: ProofOnly<Experiment>,
) {
  proved require experiment.is_valid()
    and experiment.run.model.places == places
    and pairs.size < lanes
  proved require ledger.is_for(experiment.options, places) and are_places(places, extras)
  claim ledger.follows(experiment.stage_of(pairs, extras))
    and ledger.is_for(experiment.options, places)

  twinned = lanes_with_twins(pairs)
  sections = twinned.keys()
  ledger.reset(places, proof_only(experiment.stage_with(pairs, extras, [])))
  for done, section in sections {
    invariant ledger.follows(experiment.stage_with(pairs, extras, sections[..done]))
      and ledger.is_for(experiment.options, places)

    ledger.open_twin_in_lanes(
      section,
      places[section],
      twinned[section],
      places[section] + extras[section],
      proof_only(experiment.stage_with(pairs, extras, sections[..done])),
      proof_only(experiment.stage_with(pairs, extras, sections[..done + 1])),
    )
  }
}

// For each section of these pairs, the lanes in which it has a twin.
fn lanes_with_twins(pairs: [Pair]) -> Map<SectionId, Mask> {
  claim every section: SectionId {
    every lane in 0..lanes {
      (result.get(section) is some(mask) and is_on(mask, lane)) == has_twin(pairs, lane, section)
    }
  }

  var twinned = Map<SectionId, Mask>()
  for at, pair in pairs {
    counters.include(edit twinned.get_or_insert(pair.earlier, counters.no_lanes), at + 1)
    counters.include(edit twinned.get_or_insert(pair.later, counters.no_lanes), at + 1)
  }

  twinned
}

// Serves every student, and returns the effects in the `count` lanes after lane 0.
simd fn rerun_week<n>(
  options: Options,
  order: [OptionId],
  count: Size,
  edit ledger: Ledger,
  experiment: ProofOnly<Experiment>,
  stage: ProofOnly<Stage>,
) -> List<Effect> {
  proved require options.layout.suits(n)
    and identical(stage.options, options)
    and stage.order == order
  proved require ledger.follows(stage)
    and stage.turn == 0
    and stage.runs[0] == experiment.run
    and count < lanes
  proved require ledger.is_for(options, experiment.run.model.places)
  claim result.size == count
    and every at, effect in result { effect.is_right(options, experiment.run, stage.runs[at + 1]) }

  claim ledger.is_for(options, experiment.run.model.places)

  simd512.enable()
  var changes = Changes.new(order.size)
  serve_turns<n>(options, order, 0, order.size, edit ledger, edit changes, experiment, stage)
  changes.finish(count)
}
