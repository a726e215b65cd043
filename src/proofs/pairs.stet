// Why opening one twin at a time, in all its lanes at once, leaves each lane with its own pair.
part of rescue

spec fn has_twin(pairs: [Pair], lane: Int, section: Int) -> Bool {
  pairs.get(lane - 1) is some(pair) and (pair.earlier == section or pair.later == section)
}

// The lane's run, once the sections in `done` have their twins.
spec fn Experiment.run_with(
  self,
  pairs: [Pair],
  extras: [u16],
  done: [SectionId],
  lane: Int,
) -> Run {
  own = @run.model.places
  places = range_list(0, own.size).map(section => {
    extra = if model.includes(done, section) and has_twin(pairs, lane, section) {
      extras.get(section) else 0
    } else {
      0
    }

    (own.get(section) else 0).saturating_add(extra)
  })

  Run { ..@run, model: model.Model { ..@run.model, places } }
}

spec fn Experiment.runs_with(self, pairs: [Pair], extras: [u16], done: [SectionId]) -> [Run] {
  range_list(0, lanes).map(lane => @run_with(pairs, extras, done, lane))
}

spec fn Experiment.stage_with(self, pairs: [Pair], extras: [u16], done: [SectionId]) -> Stage {
  Stage { options: @options, runs: @runs_with(pairs, extras, done), order: @run.order, turn: 0 }
}

// The week's first turn, with each pair in its own lane.
spec fn Experiment.stage_of(self, pairs: [Pair], extras: [u16]) -> Stage {
  runs = range_list(0, lanes).map(lane => if pairs.get(lane - 1) is some(pair) {
    @run.with_pair(pair, extras)
  } else {
    @run
  })

  Stage { options: @options, runs, order: @run.order, turn: 0 }
}
