// Why starting late, and leaving some twins out, gives the same effects as running the whole week.
part of rescue

// A week with no section added, and some twins to try in it.
spec data Experiment { options: Options, run: Run, twins: List<Twin> }

spec fn Twin.starts_when_full(self, run: Run) -> Bool {
  opaque

  week = run.model
  @section < week.places.size
    and week.places[@section] + @places <= u16.max_value()
    and @turn <= run.order.size
    and week.left(@turn, @section) == 0
    and (@turn == 0 or week.left(@turn - 1, @section) > 0)
}

spec fn Experiment.is_valid(self) -> Bool {
  are_runs_of([@run], @options, @run.order)
    and @run.order.size <= u32.max_value()
    and (every twin in @twins { twin.starts_when_full(@run) and twin.places > 0 })
    and every later in 0..@twins.size {
      every earlier in 0..later { @twins[earlier].turn <= @twins[later].turn }
    }
}

spec fn Experiment.is_about(self, options: Options, order: [OptionId]) -> Bool {
  @is_valid() and identical(@options, options) and @run.order == order
}

spec fn Experiment.has_effect(self, at: Int, effect: TwinEffect) -> Bool {
  @twins.get(at) is some(twin)
    and effect.section == twin.section
    and effect.is_right(@options, @run, twin.places)
}

spec fn Experiment.turn_of(self, at: Int) -> Int { @twins.get(at)?.turn else @run.order.size }

spec fn Experiment.run_in(self, lane: Int, added: Int) -> Run {
  if lane <= added and @twins.get(lane - 1) is some(twin) {
    @run.with_twin(twin.section, twin.places)
  } else {
    @run
  }
}

// Each lane's run, once this many twins have been added.
spec fn Experiment.runs(self, added: Int) -> [Run] {
  opaque

  claim result.size == lanes and result[0] == @run

  range_list(0, lanes).map(lane => @run_in(lane, added))
}

spec fn Experiment.stage(self, added: Int, turn: Int) -> Stage {
  Stage { options: @options, runs: @runs(added), order: @run.order, turn }
}

spec fn Experiment.has_counted(self, stage: Stage, changes: Changes) -> Bool {
  opaque

  stage.runs.first() == @run
    and stage.runs.size == lanes
    and stage.turn >= 0
    and every lane, run in stage.runs {
      changes.count(:displaced, lane) == better_off(stage.options, run, @run, stage.turn)
        and changes.count(:rescued, lane) == better_off(stage.options, @run, run, stage.turn)
    }
}

spec fn Checkpoint.is_of(self, run: Run) -> Bool {
  @turn <= run.order.size
    and @places.size == run.model.places.size
    and every section, count in @places { count == run.model.left(@turn, section) }
}

proof fn Experiment.turns_rise(self, at: Int) {
  require @is_valid(), at >= 0
  claim @turn_of(at) <= @turn_of(at + 1) <= @run.order.size
}

proof fn Experiment.has_valid_runs(self, added: Int) {
  require @is_valid()
  claim are_runs_of(@runs(added), @options, @run.order)

  prove every lane in 0..lanes { @run_in(lane, added).is_of(@options) }
}

proof fn Experiment.starts_alike(self, turn: Size, changes: Changes) {
  require @is_valid(), turn <= @run.order.size
  require every lane in 0..lanes {
    changes.count(:displaced, lane) == 0 and changes.count(:rescued, lane) == 0
  }

  claim @stage(0, turn).is_valid() and @has_counted(@stage(0, turn), changes)
  claim every run in @runs(0) { run == @run }
  claim every section, count in @run.model.places { @run.model.left(turn, section) <= count }
}

proof fn Experiment.counts_one_more(self, stage: Stage, before: Changes, after: Changes) {
  require @has_counted(stage, before)
  require every lane in 0..lanes {
    after.count(:displaced, lane)
        == before.count(:displaced, lane) + Int(stage.misses(lane) and not stage.misses(0))
      and after.count(:rescued, lane)
        == before.count(:rescued, lane) + Int(stage.misses(0) and not stage.misses(lane))
  }

  claim @has_counted(stage.at(stage.turn + 1), after)

  prove every lane, run in stage.runs {
    after.count(:displaced, lane) == better_off(stage.options, run, @run, stage.turn + 1)
      and after.count(:rescued, lane) == better_off(stage.options, @run, run, stage.turn + 1)
  }
}

proof fn Experiment.counts_nobody_alike(self, stage: Stage, changes: Changes, end: Int) {
  require @has_counted(stage, changes),
    stage.turn <= end,
    every turn in stage.turn..end { stage.at(turn).is_alike() }
  decreases end - stage.turn
  claim @has_counted(stage.at(end), changes)

  if end == stage.turn { return }
  @counts_nobody_alike(stage, changes, end - 1)
  @counts_one_more(stage.at(end - 1), changes, changes)
}

proof fn nobody_gains_before_it_fills(
  options: Options,
  run: Run,
  section: SectionId,
  extra: u16,
  turn: Size,
) {
  spec twinned = run.with_twin(section, extra)

  require run.is_of(options),
    section < run.model.places.size,
    run.model.places[section] + extra <= u16.max_value()
  require turn <= run.order.size, turn == 0 or run.model.left(turn - 1, section) > 0

  claim better_off(options, run, twinned, turn) == 0
    and better_off(options, twinned, run, turn) == 0

  model.a_twin_waits_until_full(run.model, section, extra, turn)
  prove every earlier in 0..turn {
    twinned.misses_required(options, earlier) == run.misses_required(options, earlier)
  }
}

proof fn Experiment.adds_a_twin(self, at: Size, changes: Changes) {
  spec twin = @twins[at]

  require @is_valid(), at < @twins.size < lanes, @has_counted(@stage(at, twin.turn), changes)

  claim @stage(at, twin.turn).gains(@stage(at + 1, twin.turn), twin.section, at + 1, twin.places)
  claim @has_counted(@stage(at + 1, twin.turn), changes)

  prove [@run][0].is_of(@options)
  @has_valid_runs(at + 1)
  model.a_twin_waits_until_full(@run.model, twin.section, twin.places, twin.turn)
  nobody_gains_before_it_fills(@options, @run, twin.section, twin.places, twin.turn)
  prove @runs(at)[at + 1] == @run
    and @runs(at + 1)[at + 1] == @run.with_twin(twin.section, twin.places)
  prove every lane in 0..lanes { lane == at + 1 or @runs(at + 1)[lane] == @runs(at)[lane] }
}

proof fn Experiment.ends(self, changes: Changes) {
  require @twins.size < lanes, @has_counted(@stage(@twins.size, @run.order.size), changes)
  claim every at, twin in @twins {
    twinned = @run.with_twin(twin.section, twin.places)
    changes.count(:displaced, at + 1) == better_off(@options, twinned, @run, @run.order.size)
      and changes.count(:rescued, at + 1) == better_off(@options, @run, twinned, @run.order.size)
  }
}

spec fn are_places(places: [u16], extras: [u16]) -> Bool {
  places.size == extras.size
    and every section, count in places { count + extras[section] <= max_places_with_twins }
}

spec fn are_the_empty_ones(ids: [SectionId], places: [u16]) -> Bool {
  (every id in ids { places.get(id) == 0 })
    and (every section, count in places { count > 0 or model.includes(ids, section) })
    and every later in 0..ids.size {
      every earlier in 0..later { ids[earlier] < ids[later] }
    }
}

// No section is there twice, and one is only left out if it never fills or can't have a twin.
spec fn are_all_the_twins(twins: [Twin], run: Run, extras: [u16]) -> Bool {
  opaque

  (every twin in twins { extras.get(twin.section) == twin.places })
    and (every later in 0..twins.size {
      every earlier in 0..later { twins[earlier].section != twins[later].section }
    })
    and every section, extra in extras {
      extra == 0
        or run.model.left(run.order.size, section) > 0
        or twins.any(twin => twin.section == section)
    }
}

proof fn a_fair_order_makes_a_run(options: Options, places: [u16], order: [OptionId]) {
  require places.size == options.layout.padding,
    order.size == options.students.size,
    has_each_once(order, 0)
  claim Experiment { options, run: Run.new(options, places, order), twins: [] }.is_valid()

  prove every favorite in order { order.count_of(favorite) > 0 }
  prove every later in 0..order.size {
    every earlier in 0..later { order[earlier] != order[later] }
  }
}

spec fn twins_of(full_from_start: [SectionId], fills: [Fill], extras: [u16]) -> [Twin] {
  full_from_start.map(section => Twin { section, places: extras.get(section) else 0, turn: 0 })
    + fills.map(fill => Twin {
      section: fill.section,
      places: extras.get(fill.section) else 0,
      turn: fill.turn + 1,
    })
}

spec fn are_in_filling_order(twins: [Twin], run: Run) -> Bool {
  (every twin in twins { twin.starts_when_full(run) }) and every later in 0..twins.size {
    every earlier in 0..later { twins[earlier].turn <= twins[later].turn }
  }
}

proof fn Experiment.finds_every_full_section(self, full_from_start: [SectionId], extras: [u16]) {
  spec week = @run.model
  spec fills = fills_before(week, @run.order.size)
  spec twins = twins_of(full_from_start, fills, extras)

  require @is_valid(),
    are_places(week.places, extras),
    are_the_empty_ones(full_from_start, week.places)

  claim are_in_filling_order(twins, @run) and are_all_the_twins(twins, @run, extras)

  prove every turn in 0..@run.order.size {
    options.are_distinct_sections(week.given(turn), week.places.size)
  } by {
    @options.holds(@run.order[turn], week.choice(turn))
  }

  batch.fills_are_the_last_places(week, u32(@run.order.size))
  prove every fill in fills { fills.count_of(fill) == 1 }
  prove every fill in fills {
    fill.section < week.places.size and week.places[fill.section] > 0
  } by {
    model.places_only_fall(week, fill.section, 0, fill.turn)
  }

  prove every later in 0..fills.size {
    every earlier in 0..later { fills[earlier].section != fills[later].section }
  } by {
    if fills[earlier].turn < fills[later].turn {
      model.places_only_fall(week, fills[later].section, fills[earlier].turn + 1, fills[later].turn)
    }
  }

  prove every section in 0..extras.size {
    week.left(@run.order.size, section) > 0 or twins.any(twin => twin.section == section)
  } by {
    model.places_only_fall(week, u32(section), 0, @run.order.size)
  }
}

proof fn Experiment.needs_no_empty_twins(self, twins: [Twin], extras: [u16]) {
  spec kept = twins.filter(twin => twin.places > 0)

  require @is_valid(), are_in_filling_order(twins, @run), are_all_the_twins(twins, @run, extras)

  claim Experiment { ..self, twins: kept }.is_valid() and are_all_the_twins(kept, @run, extras)
}

proof fn Experiment.has_all_the_effects(self, effects: [TwinEffect], extras: [u16]) {
  spec end = @run.order.size

  require @is_valid(),
    are_places(@run.model.places, extras),
    are_all_the_twins(@twins, @run, extras)
  require effects.size == @twins.size, every at, effect in effects { @has_effect(at, effect) }

  claim are_the_effects(effects, @options, @run, extras)

  prove every section: SectionId {
    if section < extras.size and (extras[section] == 0 or @run.model.left(end, section) > 0) {
      TwinEffect { section }.is_right(@options, @run, extras[section])
    }
  } by {
    if extras[section] == 0 {
      prove @run.with_twin(section, 0) == @run
    } else {
      nobody_gains_before_it_fills(@options, @run, section, extras[section], end)
    }
  }
}
