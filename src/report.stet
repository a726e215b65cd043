// The report and the plan for the registrar.
import unicode { Align }
import ./planner { Plan }
import ./roster { Roster }
import ./tally { SectionTally, Tally, TwinTally }
import ./term { SectionId }

// An estimate is within this many standard errors of the truth 19 times in 20.
const z_95 = 1.96

// With fewer lotteries, their own spread is too poor a guide to a gain's standard error.
const fewest_for_margin = 100

const twin_figures: List<Text> = ["Places", "Rescued", "Displaced", "Net gain", "Margin"]

type Report { roster: read Roster, tally: read Tally, top: Int }
type Rows = List<List<Text>>

// Each ranking shows at most `top` rows.
pub fn write(roster: Roster, tally: Tally, top: Int) -> Text {
  report = Report { roster, tally, top }
  [
    report.summary(),
    report.groups(),
    report.students_at_risk(),
    report.courses_missed(),
    report.first_to_fill(),
    report.best_to_add(),
  ].join("\n")
}

// `roster` is the term before the plan's steps.
pub fn write_plan(roster: Roster, plan: Plan) -> Text {
  report = Report { roster, tally: plan.before, top: 0 }  // A plan has no rankings.
  [report.summary(), report.steps(plan), report.groups_before_and_after(plan.after)].join("\n")
}

fn Report.summary(self) -> Text {
  students = @roster.students.count().with_noun("student", "students")
  sections = @roster.sections.size.with_noun("section", "sections")
  lotteries = @tally.lotteries.with_noun("lottery", "lotteries")
  raise = if @roster.raised_by == 0 { "" } else { "Capacities raised by: {@roster.raised_by}\n" }
  twins = if @roster.twins.is_empty() { "" } else { "With twins of: {@names(@roster.twins)}\n" }
  missing = @average(@tally.chances.missed_required())

  // This is the margin of an even chance, which is the widest.
  margin = (100.0 * z_95 * 0.5 / F64(@tally.lotteries).sqrt()).to_fixed(1)
  "{students}, {sections}, {lotteries}\n{raise}{twins}"
    + "Students who miss a required course, on average: {missing}\n"
    + "Each chance is good to about {margin} points, 19 times in 20.\n"
}

fn Report.groups(self) -> Text {
  figures: List<Text> = ["First choice", "No timetable", "Miss required"]
  @group_table("Each group's chances", figures, id => {
    group = @tally.chances.groups[id]
    [group.first_choice, group.no_timetable, group.missed_required]
  })
}

fn Report.groups_before_and_after(self, after: Tally) -> Text {
  @group_table("Each group's chance of missing a required course", ["Before", "After"], id => {
    [@tally.chances.groups[id].missed_required, after.chances.groups[id].missed_required]
  })
}

// A row for each group that has students. `counts` gives a group's count for each of the figures,
// and those are shown as shares of its turns.
fn Report.group_table<n>(
  self,
  title: Str,
  figures: List<Text>,
  counts: fn(Size) -> [Int; n],
) -> Text {
  var rows = Rows()
  for id, group in @tally.chances.groups {
    if group.turns == 0 { continue }
    var row = List<Text>()
    row.reserve(2 + n)
    row.push(@roster.groups[id])
    row.push((group.turns / @tally.lotteries).with_commas())
    for count in counts(id) { row.push(percent(count, group.turns)) }
    rows.push(row)
  }

  titled(title, ["Group"], ["Students"] + figures, rows)
}

fn Report.students_at_risk(self) -> Text {
  var rows = Rows()
  for id in @highest(@tally.chances.students.map(student => student.missed_required)) {
    chance = percent(@tally.chances.students[id].missed_required, @tally.lotteries)
    rows.push([@roster.students.name(id), @roster.groups[@roster.students.groups[id]], chance])
  }

  titled("Students most at risk", ["Student", "Group"], ["Miss required"], rows)
}

fn Report.courses_missed(self) -> Text {
  var rows = Rows()
  for id in @highest(@tally.chances.times_missed) {
    rows.push([@roster.courses[id], @average(@tally.chances.times_missed[id])])
  }

  titled("Required courses missed most", ["Course"], ["Students left out"], rows)
}

fn Report.first_to_fill(self) -> Text {
  var rows = Rows()
  for id in @highest(@tally.sections.map(counts => @turns_spent_full(counts))) {
    counts = @tally.sections[id]
    rows.push([
      @roster.sections[id].name,
      "{@roster.sections[id].capacity}",
      percent(counts.times_filled, @tally.lotteries),
      ((counts.turns_to_fill + counts.times_filled / 2) / counts.times_filled).with_commas(),
    ])
  }

  titled("Sections that fill first", ["Section"], ["Places", "Fills", "Around turn"], rows)
}

// Counts the turn that fills it. By this measure, a section that fills early in a few lotteries
// doesn't come before one that always fills a little later.
fn Report.turns_spent_full(self, counts: SectionTally) -> Int {
  counts.times_filled * (@roster.students.count() + 1) - counts.turns_to_fill
}

fn Report.best_to_add(self) -> Text {
  rows = @highest(@tally.twins.map(twin => twin.gain()))
    .map(id => @twin_row([u32(id)], [@roster.sections[id].twin_places()], @tally.twins[id]))
  titled("Added sections that would rescue the most students", ["Twin of"], twin_figures, rows)
}

fn Report.steps(self, plan: Plan) -> Text {
  var rows = Rows(), missing = @tally.chances.missed_required()
  for step in plan.steps {
    missing -= step.effect.gain()
    rows.push(@twin_row(step.sections, step.places, step.effect) + [@average(missing)])
  }

  titled("Sections to add", ["Twin of"], twin_figures + ["Still miss"], rows)
}

// What a twin of each of `ids` does, where `places` has what each of them opens.
fn Report.twin_row(self, ids: [SectionId], places: [u16], effect: TwinTally) -> List<Text> {
  [
    @names(ids),
    places.map(count => "+{count}").join(" "),
    @average(effect.rescued),
    @average(effect.displaced),
    @average(effect.gain()),
    margin_of_gain(effect, @tally.lotteries),
  ]
}

fn margin_of_gain(twin: TwinTally, lotteries: Int) -> Text {
  if lotteries < fewest_for_margin { return "unknown" }
  spread = i128(lotteries) * i128(twin.gain_squares) - i128(twin.gain()) * i128(twin.gain())
  standard_error = (F64(spread) / F64(lotteries - 1)).sqrt() / F64(lotteries)
  "±{(z_95 * standard_error).to_fixed(2)}"
}

// The positions of the highest scores above 0. Ties stay in the order of the registrar's file.
fn Report.highest(self, scores: [Int]) -> List<Int> {
  var ids = List.filled_by(scores.size, id => id).filter(id => scores[id] > 0)
  ids.sort_by(id => -scores[id])
  ids.truncate(min(@top, ids.size))
  ids
}

fn Report.names(self, ids: [SectionId]) -> Text {
  ids.map(id => @roster.sections[id].name).join(" ")
}

fn Report.average(self, total: Int) -> Text { (F64(total) / F64(@tally.lotteries)).to_fixed(2) }

// Shows 0% only for what never happened, and 100% only for what always did.
fn percent(part: Int, whole: Int) -> Text {
  if part == 0 { return "0%" }
  if part == whole { return "100%" }
  share = 100.0 * F64(part) / F64(whole)
  if share < 0.1 { "<0.1%" } else if share > 99.9 { ">99.9%" } else { "{share.to_fixed(1)}%" }
}

// A table whose columns are `names`, aligned left, and then `figures`, aligned right.
fn titled(title: Str, names: List<Text>, figures: List<Text>, rows: Rows) -> Text {
  if rows.is_empty() { return "{title}: none\n" }
  alignments = List.filled(names.size, Align.left) + List.filled(figures.size, Align.right)
  "{title}:\n" + unicode.format_table([names + figures] + rows, alignments)
}
