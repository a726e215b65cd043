// Headings, and the warnings for columns that are ignored.
import system
import server/scenarios { CommandResult, read_file, run_command, write_file }
import ./sample {
  commands, prints, sample_sections, with_term, write_numbered_groups, write_sections,
  write_students,
}
import ../made_up { quoted }

// The sample's sections, with a column that would rule out every twin.
fn write_zeros_under(heading: Str) {
  write_sections(sample_sections.map(row => "{row},0"), after_meets: ",{heading}")
}

data Column { heading: Text, cell: Text, goes_first: Bool }

// Adds to the file those of the columns that it doesn't read. Returns their names, from the left.
fn add_ignored(file: Str, known: [Str], columns: [Column]) -> List<Text> {
  var lines = (read_file(file) else panic("it was written")).lines().map(line => "{line}")
  var names = List<Text>()
  for column in columns {
    name = column.heading.trim().lower_ascii()
    if known.has(name) { continue }
    names.insert(if column.goes_first { 0 } else { names.size }, name)
    for at in 0..lines.size {
      cell = quoted(if at == 0 { column.heading } else { column.cell })
      lines[at] = if column.goes_first { "{cell},{lines[at]}" } else { "{lines[at]},{cell}" }
    }
  }

  write_file(file, lines.join("\n"))
  names
}

fn warnings(file: Str, columns: [Text], advice: Str) -> Text {
  columns
    .map(name => "odds: {file}: ignoring column \"{system.unquoted_line(name)}\". {advice}\n")
    .join("")
}

test "a column of priorities gets a warning, and the rows' order decides" with scenarios {
  with_term(() => {
    write_file("t/groups.csv", "priority,group\n2,Juniors\n1,Seniors\n")
    write_sections(["A1,ART,1,,"])
    write_students(["j,Juniors,ART,A1", "s,Seniors,ART,A1"])
    sheet = prints("""
      student,group,first_choice,no_timetable,misses_required
      j,Juniors,1.0000,0.0000,0.0000
      s,Seniors,0.0000,1.0000,1.0000
      """)
    expect run_command("students t") == CommandResult {
      ..sheet,
      stderr: "odds: groups.csv: ignoring column \"priority\". The first row chooses first.\n",
    }
  })
}

test "each other column of groups.csv gets one warning, and changes nothing" (columns: List<Column>)
    with scenarios {
  with_term(() => {
    without = commands.map(command => run_command(command))
    ignored = add_ignored("t/groups.csv", ["group"], columns)
    stderr = warnings("groups.csv", ignored, "The first row chooses first.")
    for at, command in commands {
      expect run_command(command) == CommandResult { ..without[at], stderr }
    }
  })
}

test "a twin is ruled out even if the heading has a capital" with scenarios {
  with_term(() => {
    write_zeros_under("Extra")
    done = run_command("report t -n 5")
    expect done.stdout.ends_with("rescue the most students: none\n") and done.stderr == ""
  })
}

test "a column that might have been meant for `extra` gets a warning" with scenarios {
  with_term(() => {
    plain_report = run_command("report t -n 5")
    write_zeros_under("extras")
    expect run_command("report t -n 5") == CommandResult {
      ..plain_report,
      stderr: `odds: sections.csv: ignoring column "extras". A twin's places go in a column "extra".`
        + " Sections to pair go in a column \"partners\".\n",
    }
  })
}

test "the twins' sizes are never ignored in silence" (heading: Text) with scenarios {
  with_term(() => {
    write_zeros_under(quoted(heading))
    done = run_command("report t -n 5")
    is_obeyed = done.stdout.ends_with("rescue the most students: none\n")
    expect is_obeyed == done.stderr.is_empty()
  })
}

test "a misspelled `partners` gets a warning, even if the file has `extra`" with scenarios {
  with_term(() => {
    write_numbered_groups(2)
    write_students(["s1,G1,LEC LAB,LEC LAB", "s2,G2,LEC LAB,LEC LAB"])
    write_sections(["LEC,LEC,1,,,LAB", "LAB,LAB,1,,,"], after_meets: ",extra,partner")
    no_steps = prints("""
      2 students, 2 sections, 2,000 lotteries
      Students who miss a required course, on average: 1.00
      Each chance is good to about 2.2 points, 19 times in 20.

      Sections to add: none

      Each group's chance of missing a required course:
      Group  Students  Before  After
      G1            1      0%     0%
      G2            1    100%   100%
      """)
    expect run_command("plan t 2") == CommandResult {
      ..no_steps,
      stderr: `odds: sections.csv: ignoring column "partner". `
        + "Sections to pair go in a column \"partners\".\n",
    }
  })
}

test "each column that's ignored in sections.csv gets one warning, if an optional one is absent" (
  columns: List<Column>,
) with scenarios {
  (extra, partners) =
    (`A twin's places go in a column "extra".`, `Sections to pair go in a column "partners".`)
  (headings, cells, advice) = each(
    ("", "", "{extra} {partners}"),
    (",Extra", ",1", partners),
    (",Partners", ",", extra),
    (",partners,extra", ",,1", ""),
  )
  with_term(() => {
    write_sections(sample_sections.map(row => row + cells), after_meets: headings)
    without = commands.map(command => run_command(command))
    known = ["section", "course", "capacity", "meets", "extra", "partners"]
    ignored = add_ignored("t/sections.csv", known, columns)
    stderr = if advice == "" { "" } else { warnings("sections.csv", ignored, advice) }
    for at, command in commands {
      expect run_command(command) == CommandResult { ..without[at], stderr }
    }
  })
}

test "two ignored columns may have the same name" with scenarios {
  with_term(() => {
    without = run_command("lottery t 1")
    write_file("t/groups.csv", "group,note,Note\nSeniors,,\nJuniors,,\n")
    stderr = warnings("groups.csv", ["note", "note"], "The first row chooses first.")
    expect run_command("lottery t 1") == CommandResult { ..without, stderr }
  })
}

test "ignored columns may come first, be repeated or have no name, in all three files"
    with scenarios {
  with_term(() => {
    write_file("t/groups.csv", "\u{feff}Note,Group,note\r\nx,G1,y\r\n,G2,\r\n")
    write_file(
      "t/sections.csv",
      "room,Section,Course,Capacity,Meets,ROOM,,\n1,A1,ART,1,,2,,\n3,A2,ART,1,,4,,\n",
    )
    write_file(
      "t/students.csv",
      "id,student,group,required,timetables,id\n7,s2,G2,ART,A1 | A2,7\n8,s1,G1,ART,A1 | A2,8\n",
    )
    week = prints("""
      turn,student,group,rank,sections,missing
      1,s1,G1,1,A1,
      2,s2,G2,2,A2,
      """)
    advice = `A twin's places go in a column "extra". Sections to pair go in a column "partners".`
    expect run_command("lottery t 1") == CommandResult {
      ..week,
      stderr: warnings("groups.csv", ["note", "note"], "The first row chooses first.")
        + warnings("sections.csv", ["room", "room", "", ""], advice),
    }
  })
}

test "an ignored column never changes the output or the exit code, even if it's repeated" (
  columns: List<Column>,
) with scenarios {
  (file, known) = each(
    ("t/groups.csv", "group"),
    ("t/sections.csv", "section course capacity meets extra partners"),
    ("t/students.csv", "student group required timetables"),
  )
  with_term(() => {
    without = commands.map(command => run_command(command))
    again = columns.map(column => Column { ..column, heading: column.heading.upper_ascii() })
    _ = add_ignored(file, known.words().list(), columns + again)
    for at, command in commands {
      done = run_command(command)
      expect done.exit_code == 0 and done.stdout == without[at].stdout
    }
  })
}

test "a repeated column that's read is refused, with no warnings and before a wrong --add"
    with scenarios {
  with_term(() => {
    write_students(["s1,Seniors,ART,A1"])
    write_sections(["A1,ART,1,,,,1,2"], after_meets: ",note,note,extra,Extra")
    expect run_command("students t --add X") == CommandResult {
      exit_code: 1,
      stderr: "odds: sections.csv: two columns have the same name, on line 1\n",
    }
  })
}
