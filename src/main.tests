import server/scenarios { CommandResult, read_file, run_command, write_file }
import ./made_up { quoted }

// Sam always takes one of ART-1's two places. If Ann is next she takes the other, and Bo falls back
// on BIO-1 alone. If Bo is next, Ann falls back on ART-2.
const sample_sections: List<Text> = [
  "ART-1,ART,2,Mon 09:00-10:00",
  "ART-2,ART,1,Tue 09:00-10:00",
  "BIO-1,BIO,5,Tue 09:30-10:30",
]

const sample_students: List<Text> = [
  "Ann,Juniors,ART,ART-1 | ART-2",
  "Bo,Juniors,ART BIO,ART-1 BIO-1 | BIO-1",
  "Sam,Seniors,ART,ART-1",
]

// Each of the five commands, on the term in t.
const commands: List<Text> = [
  "report t -n 20", "plan t 2 -n 20", "students t -n 20", "lottery t 5", "verify t -n 20",
]

// Runs the scene with the sample term in the folder t.
fn with_term(scene: fn()) {
  scenarios.run(
    main,
    autostart: false,
    files: [
      ("t/groups.csv", "group\nSeniors\nJuniors\n"),
      ("t/sections.csv", sections_csv(sample_sections, after_meets: "")),
      ("t/students.csv", students_csv(sample_students)),
    ],
    scene,
  )
}

// The groups are G1, G2 and so on.
fn write_numbered_groups(count: Size) {
  write_file("t/groups.csv", "group\n" + List.filled_by(count, at => "G{at + 1}\n").join(""))
}

// `after_meets` is the rest of the header.
fn write_sections(rows: [Text], after_meets: Str = ",extra") {
  write_file("t/sections.csv", sections_csv(rows, after_meets))
}

fn write_students(rows: [Text]) { write_file("t/students.csv", students_csv(rows)) }

fn sections_csv(rows: [Text], after_meets: Str) -> Text {
  "section,course,capacity,meets{after_meets}\n" + rows.join("\n")
}

fn students_csv(rows: [Text]) -> Text { "student,group,required,timetables\n" + rows.join("\n") }

fn prints(lines: Str) -> CommandResult { CommandResult { stdout: "{lines}\n" } }

test "one lottery, with and without an added section" with scenarios {
  with_term(() => {
    expect run_command("lottery t 1") == prints("""
      turn,student,group,rank,sections,missing
      1,Sam,Seniors,1,ART-1,
      2,Bo,Juniors,1,ART-1 BIO-1,
      3,Ann,Juniors,2,ART-2,
      """)
    expect run_command("lottery t 5") == prints("""
      turn,student,group,rank,sections,missing
      1,Sam,Seniors,1,ART-1,
      2,Ann,Juniors,1,ART-1,
      3,Bo,Juniors,2,BIO-1,ART
      """)
    expect run_command("lottery t 5 --add ART-1").stdout.ends_with("3,Bo,Juniors,1,ART-1 BIO-1,\n")
  })
}

test "a timetable that clashes is skipped, with a warning" with scenarios {
  with_term(() => {
    write_students(["Bo,Juniors,,ART-2 BIO-1|BIO-1"])
    expect run_command("lottery t 1") == CommandResult {
      stdout: "turn,student,group,rank,sections,missing\n1,Bo,Juniors,2,BIO-1,\n",
      stderr: "odds: skipping timetable 1 of Bo: ART-2 clashes with BIO-1\n",
    }
  })
}

test "a warning is one line, whatever is in the names" with scenarios {
  with_term(() => {
    row = "\"Bo\n\u{1b}[8m\",Juniors,,ART-2 BIO-1"
    write_students([row])
    expect run_command("lottery t 1").stderr
      == `odds: skipping timetable 1 of Bo\x0a\x1b[8m: ART-2 clashes with BIO-1` + "\n"
  })
}

test "mistakes have a message and an exit code" with scenarios {
  with_term(() => {
    expect run_command("lottery t 0").exit_code == 2
    expect run_command("lottery t 1 --add X")
      == CommandResult { exit_code: 2, stderr: "odds: there is no section \"X\"\n" }
    expect run_command("lottery u 1")
      == CommandResult { exit_code: 2, stderr: "odds: \"u/groups.csv\": no such file or folder\n" }

    write_file("t/groups.csv", "group\nJuniors\n")
    expect run_command("lottery t 1") == CommandResult {
      exit_code: 1,
      stderr: "odds: students.csv: line 4: there is no group \"Seniors\"\n",
    }
  })
}

test "a long file may be cut inside a character, but has to be UTF-8 to its end" with scenarios {
  with_term(() => {
    name = "€".repeat(70_000)
    rows = "student,group,required,timetables\n{name},Juniors,,BIO-1\n"
    write_file("t/students.csv", rows)
    expect run_command("lottery t 1").stdout.ends_with("\n1,{name},Juniors,1,BIO-1,\n")

    write_file("t/students.csv", concat([rows, [u8(0xe2)]]))
    write_file("t/groups.csv", each("group\nJuniors\n", ""))
    refused = run_command("lottery t 1")
    expect refused.exit_code == 2 and refused.stderr.contains("UTF-8")
  })
}

// Ann goes before Bo in just one of the first five lotteries.
test "every student's chances" with scenarios {
  with_term(() => {
    expect run_command("students t -n 5") == prints("""
      student,group,first_choice,no_timetable,misses_required
      Ann,Juniors,0.2000,0.0000,0.0000
      Bo,Juniors,0.8000,0.0000,0.2000
      Sam,Seniors,1.0000,0.0000,0.0000
      """)
    expect run_command("students t -n 0").exit_code == 2
  })
}

test "the report" with scenarios {
  with_term(() => {
    expect run_command("report t -n 5") == prints("""
      3 students, 3 sections, 5 lotteries
      Students who miss a required course, on average: 0.20
      Each chance is good to about 43.8 points, 19 times in 20.

      Each group's chances:
      Group    Students  First choice  No timetable  Miss required
      Seniors         1          100%            0%             0%
      Juniors         2         50.0%            0%          10.0%

      Students most at risk:
      Student  Group    Miss required
      Bo       Juniors          20.0%

      Required courses missed most:
      Course  Students left out
      ART                  0.20

      Sections that fill first:
      Section  Places  Fills  Around turn
      ART-1         2   100%            2
      ART-2         1  80.0%            3

      Added sections that would rescue the most students:
      Twin of  Places  Rescued  Displaced  Net gain   Margin
      ART-1        +2     0.20       0.00      0.20  unknown
      """)
    expect run_command("report t --seed 2").stdout != run_command("report t").stdout
  })
}

// The sample's sections, with a column that would rule out every twin.
fn write_zeros_under(heading: Str) {
  write_sections(sample_sections.map(row => "{row},0"), after_meets: ",{heading}")
}

test "a twin is ruled out even if the heading has a capital" with scenarios {
  with_term(() => {
    write_zeros_under("Extra")
    done = run_command("report t -n 5")
    expect done.stdout.ends_with("rescue the most students: none\n") and done.stderr == ""
  })
}

test "a column that might have been meant for `extra` gets a warning" with scenarios {
  with_term(() => {
    plain_report = run_command("report t -n 5")
    write_zeros_under("extras")
    expect run_command("report t -n 5") == CommandResult {
      ..plain_report,
      stderr: `odds: sections.csv: ignoring column "extras". A twin's places go in a column "extra".`
        + " Sections to pair go in a column \"partners\".\n",
    }
  })
}

test "the twins' sizes are never ignored in silence" (heading: Text) with scenarios {
  with_term(() => {
    write_zeros_under(quoted(heading))
    done = run_command("report t -n 5")
    is_obeyed = done.stdout.ends_with("rescue the most students: none\n")
    expect is_obeyed == done.stderr.is_empty()
  })
}

test "a twin with no places can't be added" with scenarios {
  with_term(() => {
    write_zeros_under("extra")
    expect run_command("lottery t 5 --add ART-1") == CommandResult {
      exit_code: 2,
      stderr: "odds: a twin of \"ART-1\" would have no places. Give it some in the column \"extra\".\n",
    }
  })
}

test "the lanes are checked against plain runs" with scenarios {
  with_term(() => {
    expect run_command("verify t -n 40") == prints("The lanes matched a plain run in 40 lotteries.")
  })
}

test "every command refuses an afternoon class on the 12-hour clock" with scenarios {
  (meets, advice) = each(
    ("Tue Thu 1:00-2:15", "01:00 or 13:00"),
    ("Tue Thu 12:30-1:45", "01:45 or 13:45"),
    ("Mon 09:00-09:50; Wed 7:30-8:45", "07:30 or 19:30"),
  )
  with_term(() => {
    write_sections(["A-1,A,5,Tue Thu 12:30-13:45,", "B-1,B,5,{meets},"])
    write_students(["s1,Seniors,A B,A-1 B-1 | A-1"])
    for command in commands + ["lottery t 1 --add A-1"] {
      expect run_command(command) == CommandResult {
        exit_code: 1,
        stderr: "odds: sections.csv: line 3: times are 24-hour, so write {advice} in \"{meets}\"\n",
      }
    }
  })
}

test "morning and night classes still run, and still clash" with scenarios {
  with_term(() => {
    write_file("t/groups.csv", "group\nSeniors\nJuniors\nSophomores\n")
    write_sections([
      "A-1,A,5,Mon 8:00-9:15,",
      "B-1,B,5,Mon 07:30-08:20,",
      "C-1,C,5,Tue 01:00-02:15,",
      "D-1,D,5,Tue 13:00-14:15,",
      "E-1,E,5,Tue 0:30-01:30,",
    ])
    write_students([
      "s1,Seniors,A B,A-1 B-1 | A-1",
      "s2,Juniors,C D,C-1 D-1 | C-1",
      "s3,Sophomores,C E,C-1 E-1 | E-1",
    ])
    week = prints("""
      turn,student,group,rank,sections,missing
      1,s1,Seniors,2,A-1,B
      2,s2,Juniors,1,C-1 D-1,
      3,s3,Sophomores,2,E-1,C
      """)
    expect run_command("lottery t 1") == CommandResult {
      ..week,
      stderr: "odds: skipping timetable 1 of s1: A-1 clashes with B-1\n"
        + "odds: skipping timetable 1 of s3: C-1 clashes with E-1\n",
    }
  })
}

test "a trial section costs no first choice, but keeps its rank and its twin" with scenarios {
  with_term(() => {
    write_sections(["A-1,A,1,Mon 09:00-09:50,0", "A-T,A,0,Tue 09:00-09:50,1"])
    write_students(["s1,Seniors,A,A-T | A-1", "s2,Juniors,A,A-T | A-1"])
    expect run_command("report t -n 100") == prints("""
      2 students, 2 sections, 100 lotteries
      Students who miss a required course, on average: 1.00
      Each chance is good to about 9.8 points, 19 times in 20.

      Each group's chances:
      Group    Students  First choice  No timetable  Miss required
      Seniors         1          100%            0%             0%
      Juniors         1            0%          100%           100%

      Students most at risk:
      Student  Group    Miss required
      s2       Juniors           100%

      Required courses missed most:
      Course  Students left out
      A                    1.00

      Sections that fill first:
      Section  Places  Fills  Around turn
      A-1           1   100%            1

      Added sections that would rescue the most students:
      Twin of  Places  Rescued  Displaced  Net gain  Margin
      A-T          +1     1.00       0.00      1.00   ±0.00
      """)
    expect run_command("lottery t 1") == prints("""
      turn,student,group,rank,sections,missing
      1,s1,Seniors,2,A-1,
      2,s2,Juniors,,,A
      """)
    expect run_command("lottery t 1 --add A-T") == prints("""
      turn,student,group,rank,sections,missing
      1,s1,Seniors,1,A-T,
      2,s2,Juniors,2,A-1,
      """)
  })
}

test "a clash or a cancelled section costs the first choice, unless it's in a trial"
    with scenarios {
  with_term(() => {
    write_sections([
      "A-1,A,20,Mon 09:00-09:50,",
      "A-T,A,0,Tue 09:00-09:50,5",
      "A-U,A,0,Wed 09:00-09:50,5",
      "A-X,A,0,Thu 09:00-09:50,",
      "A-Y,A,0,Fri 09:00-09:50,0",
      "B-1,B,20,Mon Tue 09:30-10:20,",
    ])
    write_students([
      "s1,Seniors,A,A-T | B-1 A-U | A-1",
      "s2,Seniors,A,A-X | A-1",
      "s3,Seniors,A,A-T | A-Y | A-1",
      "s4,Seniors,A,A-T B-1 | A-1",
      "s5,Seniors,A,A-T | A-1 B-1 | A-1",
      "s6,Seniors,A,A-T | A-U",
      "s7,Seniors,A,A-1 B-1 A-U | A-1",
      "s8,Seniors,A,A-1 | A-T",
    ])
    sheet = prints("""
      student,group,first_choice,no_timetable,misses_required
      s1,Seniors,1.0000,0.0000,0.0000
      s2,Seniors,0.0000,0.0000,0.0000
      s3,Seniors,0.0000,0.0000,0.0000
      s4,Seniors,1.0000,0.0000,0.0000
      s5,Seniors,0.0000,0.0000,0.0000
      s6,Seniors,0.0000,1.0000,1.0000
      s7,Seniors,1.0000,0.0000,0.0000
      s8,Seniors,1.0000,0.0000,0.0000
      """)
    expect run_command("students t -n 20") == CommandResult {
      ..sheet,
      stderr: "odds: skipping timetable 1 of s4: A-T clashes with B-1\n"
        + "odds: skipping timetable 2 of s5: A-1 clashes with B-1\n"
        + "odds: skipping timetable 1 of s7: A-1 clashes with B-1\n",
    }
  })
}

test "each --add opens a twin, and the report prices one more" with scenarios {
  with_term(() => {
    write_numbered_groups(6)
    write_sections(["A-1,A,1,Mon 09:00-10:00,5", "B-1,B,1,Tue 09:00-10:00,"])
    write_students([
      "s1,G1,A B,A-1 B-1", "s2,G2,A,A-1", "s3,G3,B,B-1", "s4,G4,B,B-1", "s5,G5,B,B-1",
      "s6,G6,B,B-1",
    ])
    expect run_command("report t --add B-1 --add A-1 --add B-1") == prints("""
      6 students, 2 sections, 2,000 lotteries
      With twins of: B-1 A-1 B-1
      Students who miss a required course, on average: 2.00
      Each chance is good to about 2.2 points, 19 times in 20.

      Each group's chances:
      Group  Students  First choice  No timetable  Miss required
      G1            1          100%            0%             0%
      G2            1          100%            0%             0%
      G3            1          100%            0%             0%
      G4            1          100%            0%             0%
      G5            1            0%          100%           100%
      G6            1            0%          100%           100%

      Students most at risk:
      Student  Group  Miss required
      s5       G5              100%
      s6       G6              100%

      Required courses missed most:
      Course  Students left out
      B                    2.00

      Sections that fill first:
      Section  Places  Fills  Around turn
      B-1           3   100%            4

      Added sections that would rescue the most students:
      Twin of  Places  Rescued  Displaced  Net gain  Margin
      B-1          +1     1.00       0.00      1.00   ±0.00
      """)
    expect run_command("lottery t 1 --add B-1 --add A-1 --add B-1") == prints("""
      turn,student,group,rank,sections,missing
      1,s1,G1,1,A-1 B-1,
      2,s2,G2,1,A-1,
      3,s3,G3,1,B-1,
      4,s4,G4,1,B-1,
      5,s5,G5,,,B
      6,s6,G6,,,B
      """)
    expect run_command("verify t -n 20 --add B-1 --add A-1 --add B-1")
      == prints("The lanes matched a plain run in 20 lotteries.")
  })
}

test "a trial section that has been added can be a first choice" with scenarios {
  with_term(() => {
    write_numbered_groups(4)
    write_sections([
      "A-1,A,1,Mon 09:00-10:00,",
      "A-T,A,0,Sat 09:00-10:00,1",
      "A-U,A,0,Sun 09:00-10:00,1",
    ])
    write_students([
      "s1,G1,A,A-U | A-T | A-1",
      "s2,G2,A,A-U | A-T | A-1",
      "s3,G3,A,A-U | A-T | A-1",
      "s4,G4,A,A-U | A-T | A-1",
    ])
    expect run_command("students t --add A-T --add A-T") == prints("""
      student,group,first_choice,no_timetable,misses_required
      s1,G1,1.0000,0.0000,0.0000
      s2,G2,1.0000,0.0000,0.0000
      s3,G3,0.0000,0.0000,0.0000
      s4,G4,0.0000,1.0000,1.0000
      """)
  })
}

test "every command refuses a twin that can't be opened, and names its section" with scenarios {
  command = each(commands)
  (flags, message) = each(
    ("--add B-1 --add X", `there is no section "X"`),
    (
      "--add C-1 --add B-1",
      `a twin of "C-1" would have no places. Give it some in the column "extra".`,
    ),
    (
      "--add BIG-1 --add BIG-1 --add B-1",
      `with its twins, "BIG-1" would have more than 65,534 places`,
    ),
  )
  with_term(() => {
    write_sections(["BIG-1,BIG,1,Mon 09:00-10:00,32767", "B-1,B,1,Tue 09:00-10:00,", "C-1,C,0,,"])
    write_students(["s1,Seniors,BIG,BIG-1"])
    expect run_command("{command} {flags}")
      == CommandResult { exit_code: 2, stderr: "odds: {message}\n" }

    // A mistake in a file comes first.
    write_file("t/groups.csv", "group\nJuniors\n")
    expect run_command("{command} {flags}").exit_code == 1
  })
}

test "twins may bring a section to exactly 65,534 places" with scenarios {
  command = each(commands)
  with_term(() => {
    write_sections(["A-1,A,32767,,", "B-1,B,0,,32767"])
    write_students(["s1,Seniors,A B,A-1 B-1"])
    expect run_command("{command} --add A-1 --add B-1 --add B-1").exit_code == 0
  })
}

test "every command refuses a partner that isn't another section" with scenarios {
  command = each(commands)
  (partners, message) = each(
    ("LEC-1 LEC-9", `there is no section "LEC-9"`),
    ("LAB-1", `section "LAB-1" can't be its own partner`),
  )
  with_term(() => {
    write_sections(
      ["LEC-1,LEC,1,Mon 09:00-10:00,,LAB-1", "LAB-1,LAB,1,Tue 14:00-17:00,,{partners}"],
      after_meets: ",extra,partners",
    )
    write_students(["s1,Seniors,LEC LAB,LEC-1 LAB-1"])
    expect run_command(command)
      == CommandResult { exit_code: 1, stderr: "odds: sections.csv: line 3: {message}\n" }
  })
}

test "partners change nobody's classes, and get no warning" with scenarios {
  command = each(commands.filter(command => not command.starts_with("plan")))
  flags = each("", " --add ART-2")
  with_term(() => {
    without = run_command(command + flags)
    rows = sample_sections
    write_sections(["{rows[0]},BIO-1", "{rows[1]},ART-1", "{rows[2]},"], after_meets: ",partners")
    expect run_command(command + flags) == without
  })
}

test "a plan may repeat a section, and ends when nothing gains" with scenarios {
  with_term(() => {
    write_file("t/groups.csv", "group\nSeniors\nVisitors\nJuniors\n")
    write_sections([
      "A-1,A,1,Mon 09:00-10:00,3",
      "A-2,A,1,Tue 09:00-10:00,3",
      "B-1,B,2,Wed 09:00-10:00,",
    ])
    write_students([
      "s1,Seniors,A,A-1 | A-2",
      "s2,Seniors,A,A-1 | A-2",
      "s3,Seniors,A,A-1 | A-2",
      "s4,Seniors,A,A-1 | A-2",
      "s5,Seniors,A,A-1 | A-2",
      "s6,Juniors,B,B-1",
      "s7,Juniors,B,B-1",
      "s8,Juniors,B,B-1",
      "s9,Juniors,B,B-1",
      "s10,Juniors,B,B-1",
    ])
    expect run_command("plan t 5") == prints("""
      10 students, 3 sections, 2,000 lotteries
      Students who miss a required course, on average: 6.00
      Each chance is good to about 2.2 points, 19 times in 20.

      Sections to add:
      Twin of  Places  Rescued  Displaced  Net gain  Margin  Still miss
      A-1          +3     3.00       0.00      3.00   ±0.00        3.00
      B-1          +2     2.00       0.00      2.00   ±0.00        1.00
      B-1          +2     1.00       0.00      1.00   ±0.00        0.00

      Each group's chance of missing a required course:
      Group    Students  Before  After
      Seniors         5   60.0%     0%
      Juniors         5   60.0%     0%
      """)
  })
}

test "a plan tries pairs, and starts from the twins of --add" with scenarios {
  with_term(() => {
    write_sections(
      [
        "LEC-1,LEC,1,Mon 09:00-10:00,10,",
        "LAB-1,LAB,1,Tue 14:00-17:00,4,LEC-1",
        "C-1,C,2,Wed 09:00-10:00,,",
        "D-1,D,1,Thu 09:00-10:00,,",
      ],
      after_meets: ",extra,partners",
    )
    write_students([
      "s1,Seniors,LEC LAB,LEC-1 LAB-1",
      "s2,Seniors,LEC LAB,LEC-1 LAB-1",
      "s3,Seniors,LEC LAB,LEC-1 LAB-1",
      "s4,Seniors,LEC LAB,LEC-1 LAB-1",
      "s5,Seniors,LEC LAB,LEC-1 LAB-1",
      "s6,Juniors,C,C-1",
      "s7,Juniors,C,C-1",
      "s8,Juniors,C,C-1",
      "s9,Juniors,C,C-1",
      "s10,Juniors,D,D-1",
      "s11,Juniors,D,D-1",
    ])
    expect run_command("plan t 3") == prints("""
      11 students, 4 sections, 2,000 lotteries
      Students who miss a required course, on average: 7.00
      Each chance is good to about 2.2 points, 19 times in 20.

      Sections to add:
      Twin of      Places  Rescued  Displaced  Net gain  Margin  Still miss
      C-1              +2     2.00       0.00      2.00   ±0.00        5.00
      LEC-1 LAB-1  +10 +4     4.00       0.00      4.00   ±0.00        1.00

      Each group's chance of missing a required course:
      Group    Students  Before  After
      Seniors         5   80.0%     0%
      Juniors         6   50.0%  16.7%
      """)
    expect run_command("plan t 1 --add C-1 -n 20") == prints("""
      11 students, 4 sections, 20 lotteries
      With twins of: C-1
      Students who miss a required course, on average: 5.00
      Each chance is good to about 21.9 points, 19 times in 20.

      Sections to add:
      Twin of  Places  Rescued  Displaced  Net gain   Margin  Still miss
      D-1          +1     1.00       0.00      1.00  unknown        4.00

      Each group's chance of missing a required course:
      Group    Students  Before  After
      Seniors         5   80.0%  80.0%
      Juniors         6   16.7%     0%
      """)
  })
}

test "one step may rescue a student whom another displaced" with scenarios {
  with_term(() => {
    write_numbered_groups(4)
    write_sections(["A-1,A,1,Mon 09:00-10:00,2", "B-1,B,1,Tue 09:00-10:00,"])
    write_students(["s1,G1,A,A-1", "s2,G2,A,A-1 B-1", "s3,G3,A,A-1", "s4,G4,B,B-1"])
    expect run_command("plan t 2 -n 100") == prints("""
      4 students, 2 sections, 100 lotteries
      Students who miss a required course, on average: 2.00
      Each chance is good to about 9.8 points, 19 times in 20.

      Sections to add:
      Twin of  Places  Rescued  Displaced  Net gain  Margin  Still miss
      A-1          +2     2.00       1.00      1.00   ±0.00        1.00
      B-1          +1     1.00       0.00      1.00   ±0.00        0.00

      Each group's chance of missing a required course:
      Group  Students  Before  After
      G1            1      0%     0%
      G2            1    100%     0%
      G3            1    100%     0%
      G4            1      0%     0%
      """)
  })
}

test "a plan may have no steps, but has to be allowed one" with scenarios {
  with_term(() => {
    expect run_command("plan t 3 --add ART-1").stdout
      .contains("\n\nSections to add: none\n\nEach group's")
    expect run_command("plan t 0").exit_code == 2
  })
}

test "a raise adds places to each section, but not to its twins" with scenarios {
  with_term(() => {
    write_numbered_groups(6)
    write_sections(["A-1,A,1,Mon 09:00-10:00,", "B-1,B,1,Tue 09:00-10:00,0"])
    write_students([
      "s1,G1,A B,A-1 B-1", "s2,G2,A,A-1", "s3,G3,A,A-1", "s4,G4,A,A-1", "s5,G5,B,B-1",
      "s6,G6,B,B-1",
    ])
    expect run_command("report t --raise 2") == prints("""
      6 students, 2 sections, 2,000 lotteries
      Capacities raised by: 2
      Students who miss a required course, on average: 1.00
      Each chance is good to about 2.2 points, 19 times in 20.

      Each group's chances:
      Group  Students  First choice  No timetable  Miss required
      G1            1          100%            0%             0%
      G2            1          100%            0%             0%
      G3            1          100%            0%             0%
      G4            1            0%          100%           100%
      G5            1          100%            0%             0%
      G6            1          100%            0%             0%

      Students most at risk:
      Student  Group  Miss required
      s4       G4              100%

      Required courses missed most:
      Course  Students left out
      A                    1.00

      Sections that fill first:
      Section  Places  Fills  Around turn
      A-1           3   100%            3
      B-1           3   100%            6

      Added sections that would rescue the most students:
      Twin of  Places  Rescued  Displaced  Net gain  Margin
      A-1          +1     1.00       0.00      1.00   ±0.00
      """)
    expect run_command("verify t --raise 1 --add A-1")
      == prints("The lanes matched a plain run in 2,000 lotteries.")
  })
}

test "a cancelled section stays closed in a raise" with scenarios {
  with_term(() => {
    write_numbered_groups(4)
    write_sections([
      "A-1,A,1,Mon 09:00-10:00,",
      "A-2,A,0,Tue 09:00-10:00,",
      "A-3,A,0,Wed 09:00-10:00,0",
    ])
    write_students([
      "s1,G1,A,A-1",
      "s2,G2,A,A-2 | A-1",
      "s3,G3,A,A-3 | A-1",
      "s4,G4,A,A-2 | A-3 | A-1",
    ])
    expect run_command("students t --raise 2") == prints("""
      student,group,first_choice,no_timetable,misses_required
      s1,G1,1.0000,0.0000,0.0000
      s2,G2,0.0000,0.0000,0.0000
      s3,G3,0.0000,0.0000,0.0000
      s4,G4,0.0000,1.0000,1.0000
      """)
  })
}

test "a section is raised once, and the last --raise counts" with scenarios {
  with_term(() => {
    write_numbered_groups(6)
    write_sections(["A-1,A,1,Mon 09:00-10:00,"])
    write_students([
      "s1,G1,A,A-1", "s2,G2,A,A-1", "s3,G3,A,A-1", "s4,G4,A,A-1", "s5,G5,A,A-1", "s6,G6,A,A-1",
    ])
    expect run_command("lottery t 1 --add A-1 --raise 2 --add A-1") == prints("""
      turn,student,group,rank,sections,missing
      1,s1,G1,1,A-1,
      2,s2,G2,1,A-1,
      3,s3,G3,1,A-1,
      4,s4,G4,1,A-1,
      5,s5,G5,1,A-1,
      6,s6,G6,,,A
      """)
    expect run_command("plan t 1 --raise 5 --raise 0") == prints("""
      6 students, 1 section, 2,000 lotteries
      Students who miss a required course, on average: 5.00
      Each chance is good to about 2.2 points, 19 times in 20.

      Sections to add:
      Twin of  Places  Rescued  Displaced  Net gain  Margin  Still miss
      A-1          +1     1.00       0.00      1.00   ±0.00        4.00

      Each group's chance of missing a required course:
      Group  Students  Before  After
      G1            1      0%     0%
      G2            1    100%     0%
      G3            1    100%   100%
      G4            1    100%   100%
      G5            1    100%   100%
      G6            1    100%   100%
      """)
  })
}

test "a plan is priced on top of a raise" with scenarios {
  with_term(() => {
    write_sections(["A-1,A,2,Mon 09:00-10:00,", "B-1,B,1,Tue 09:00-10:00,3"])
    write_students([
      "s1,Seniors,A,A-1", "s2,Seniors,A,A-1", "s3,Seniors,A,A-1", "s4,Seniors,A,A-1",
      "s5,Seniors,A,A-1", "s6,Seniors,A,A-1", "s7,Seniors,A,A-1", "s8,Seniors,A,A-1",
      "s9,Juniors,B,B-1", "s10,Juniors,B,B-1", "s11,Juniors,B,B-1", "s12,Juniors,B,B-1",
    ])
    expect run_command("plan t 4 --add A-1 --raise 1") == prints("""
      12 students, 2 sections, 2,000 lotteries
      Capacities raised by: 1
      With twins of: A-1
      Students who miss a required course, on average: 5.00
      Each chance is good to about 2.2 points, 19 times in 20.

      Sections to add:
      Twin of  Places  Rescued  Displaced  Net gain  Margin  Still miss
      A-1          +2     2.00       0.00      2.00   ±0.00        3.00
      B-1          +3     2.00       0.00      2.00   ±0.00        1.00
      A-1          +2     1.00       0.00      1.00   ±0.00        0.00

      Each group's chance of missing a required course:
      Group    Students  Before  After
      Seniors         8   37.5%     0%
      Juniors         4   50.0%     0%
      """)
  })
}

test "a raise may take a section past what the file allows" with scenarios {
  with_term(() => {
    write_numbered_groups(3)
    write_sections(["BIG-1,BIG,32767,Mon 09:00-10:00,", "B-1,B,1,Tue 09:00-10:00,"])
    write_students(["s1,G1,BIG B,BIG-1 B-1", "s2,G2,BIG B,BIG-1 B-1", "s3,G3,BIG B,BIG-1 B-1"])
    expect run_command("lottery t 3 --raise 999") == prints("""
      turn,student,group,rank,sections,missing
      1,s1,G1,1,BIG-1 B-1,
      2,s2,G2,1,BIG-1 B-1,
      3,s3,G3,1,BIG-1 B-1,
      """)
  })
}

test "every command refuses a raise that isn't from 0 to 999" with scenarios {
  command = each(commands)
  (value, message) = each(
    ("1000", "--raise: has to be from 0 to 999"),
    ("-1", "--raise: has to be from 0 to 999"),
    ("65536", "--raise: has to be from 0 to 999"),
    ("1.5", "--raise has to be an integer"),
    ("", "--raise needs a value after it: N"),
  )
  with_term(() => {
    expect run_command("{command} --raise {value}")
      == CommandResult { exit_code: 2, stderr: "odds: {message} (see --help)\n" }
  })
}

test "a raise of 0 changes nothing" with scenarios {
  command = each(commands)
  with_term(() => {
    expect run_command("{command} --raise 0") == run_command(command)
  })
}

test "a twin is refused if the raise leaves it no room" with scenarios {
  command = each(commands)
  with_term(() => {
    write_sections(["A-1,A,32766,,32767", "B-1,B,0,,32767"])
    write_students(["s1,Seniors,A B,A-1 B-1"])
    expect run_command("{command} --add A-1 --add B-1 --raise 1").exit_code == 0
    expect run_command("{command} --add A-1 --raise 2") == CommandResult {
      exit_code: 2,
      stderr: "odds: with its twins, \"A-1\" would have more than 65,534 places\n",
    }

    expect run_command("{command} --add B-1 --add B-1 --raise 1") == CommandResult {
      exit_code: 2,
      stderr: "odds: with its twins, \"B-1\" would have more than 65,534 places\n",
    }
  })
}

test "a trial section is only raised once it has a twin, which is priced that way" with scenarios {
  with_term(() => {
    write_numbered_groups(5)
    write_sections(["A-1,A,1,Mon 09:00-10:00,0", "A-T,A,0,Sat 09:00-10:00,1"])
    write_students([
      "s1,G1,A,A-T | A-1", "s2,G2,A,A-T | A-1", "s3,G3,A,A-T | A-1", "s4,G4,A,A-T | A-1",
      "s5,G5,A,A-T | A-1",
    ])
    expect run_command("students t --raise 1") == prints("""
      student,group,first_choice,no_timetable,misses_required
      s1,G1,1.0000,0.0000,0.0000
      s2,G2,1.0000,0.0000,0.0000
      s3,G3,0.0000,1.0000,1.0000
      s4,G4,0.0000,1.0000,1.0000
      s5,G5,0.0000,1.0000,1.0000
      """)
    expect run_command("lottery t 1 --raise 1 --add A-T") == prints("""
      turn,student,group,rank,sections,missing
      1,s1,G1,1,A-T,
      2,s2,G2,1,A-T,
      3,s3,G3,2,A-1,
      4,s4,G4,2,A-1,
      5,s5,G5,,,A
      """)
    expect run_command("report t --raise 1").stdout
      .ends_with("A-T          +2     2.00       0.00      2.00   ±0.00\n")
    expect run_command("plan t 3 --raise 1").stdout.contains("""
      Twin of  Places  Rescued  Displaced  Net gain  Margin  Still miss
      A-T          +2     2.00       0.00      2.00   ±0.00        1.00
      A-T          +1     1.00       0.00      1.00   ±0.00        0.00
      """)
    expect run_command("verify t -n 20 --raise 1")
      == prints("The lanes matched a plain run in 20 lotteries.")
  })
}

test "every command refuses an invisible character in a section's or course's name" with scenarios {
  (row, code) = each(("A2,ART\u{a0},1,,", "U+00A0"), ("A\u{200b}2,ART,1,,", "U+200B"))
  with_term(() => {
    write_sections(["A1,ART,1,,", row])
    write_students(["s1,Seniors,ART,A1", "s2,Juniors,ART,A1"])
    for command in commands {
      refused = run_command(command)
      expect refused.exit_code == 1 and refused.stdout == ""
      expect refused.stderr.starts_with("odds: sections.csv: line 3: ")
      expect refused.stderr.contains(code)
    }
  })
}

test "a column of priorities gets a warning, and the rows' order decides" with scenarios {
  with_term(() => {
    write_file("t/groups.csv", "priority,group\n2,Juniors\n1,Seniors\n")
    write_sections(["A1,ART,1,,"])
    write_students(["j,Juniors,ART,A1", "s,Seniors,ART,A1"])
    sheet = prints("""
      student,group,first_choice,no_timetable,misses_required
      j,Juniors,1.0000,0.0000,0.0000
      s,Seniors,0.0000,1.0000,1.0000
      """)
    expect run_command("students t") == CommandResult {
      ..sheet,
      stderr: "odds: groups.csv: ignoring column \"priority\". The first row chooses first.\n",
    }
  })
}

data Column { heading: Text, cell: Text, goes_first: Bool }

// Adds to the file those of the columns that it doesn't read. Returns their names, from the left.
fn add_ignored(file: Str, known: [Str], columns: [Column]) -> List<Text> {
  var lines = (read_file(file) else panic("it was written")).lines().map(line => "{line}")
  var names = List<Text>()
  for column in columns {
    name = column.heading.trim().lower_ascii()
    if known.has(name) { continue }
    names.insert(if column.goes_first { 0 } else { names.size }, name)
    for at in 0..lines.size {
      cell = quoted(if at == 0 { column.heading } else { column.cell })
      lines[at] = if column.goes_first { "{cell},{lines[at]}" } else { "{lines[at]},{cell}" }
    }
  }

  write_file(file, lines.join("\n"))
  names
}

fn warnings(file: Str, columns: [Text], advice: Str) -> Text {
  columns
    .map(name => "odds: {file}: ignoring column \"{system.unquoted_line(name)}\". {advice}\n")
    .join("")
}

test "each other column of groups.csv gets one warning, and changes nothing" (columns: List<Column>)
    with scenarios {
  with_term(() => {
    without = commands.map(command => run_command(command))
    ignored = add_ignored("t/groups.csv", ["group"], columns)
    stderr = warnings("groups.csv", ignored, "The first row chooses first.")
    for at, command in commands {
      expect run_command(command) == CommandResult { ..without[at], stderr }
    }
  })
}

test "every command refuses timetables on separate lines with no | between them" with scenarios {
  with_term(() => {
    write_sections(["A1,ART,1,,", "A2,ART,1,,"])
    write_students(["s1,Seniors,ART,\"A1\nA2\"", "s2,Juniors,ART,\"A1\nA2\""])
    for command in commands {
      expect run_command(command) == CommandResult {
        exit_code: 1,
        stderr: "odds: students.csv: line 2: timetable 1 has a line break in it. "
          + "Put | between timetables.\n",
      }
    }
  })
}

test "other line breaks are fine, and so are accents, other scripts and padded names"
    with scenarios {
  with_term(() => {
    write_numbered_groups(3)
    write_sections(["É1,ÉCO,1,,", " É2 ,ÉCO\t,1,,", "数学1,数学,3,,"])
    write_students([
      "s1,G1,\"ÉCO\n数学\",\"É1 数学1 |\nÉ2 数学1\"",
      "s2,G2,ÉCO 数学,\"\nÉ1 数学1\r\n| É2 数学1\n\"",
      "s3,G3,ÉCO,\"É1 |\n\nÉ2 |\n数学1\"",
    ])
    expect run_command("students t") == prints("""
      student,group,first_choice,no_timetable,misses_required
      s1,G1,1.0000,0.0000,0.0000
      s2,G2,0.0000,0.0000,0.0000
      s3,G3,0.0000,0.0000,1.0000
      """)
  })
}

test "the places of a trial's first twin include the raise" with scenarios {
  with_term(() => {
    write_numbered_groups(10)
    write_sections(["A,A,1,,2", "T,T,0,,1"])
    write_students([
      "s1,G1,A,A", "s2,G2,A,A", "s3,G3,A,A", "s4,G4,A,A", "s5,G5,A,A", "s6,G6,A,A", "s7,G7,T,T",
      "s8,G8,T,T", "s9,G9,T,T", "s10,G10,T,T",
    ])
    expect run_command("report t --raise 2 --top 2") == prints("""
      10 students, 2 sections, 2,000 lotteries
      Capacities raised by: 2
      Students who miss a required course, on average: 7.00
      Each chance is good to about 2.2 points, 19 times in 20.

      Each group's chances:
      Group  Students  First choice  No timetable  Miss required
      G1            1          100%            0%             0%
      G2            1          100%            0%             0%
      G3            1          100%            0%             0%
      G4            1            0%          100%           100%
      G5            1            0%          100%           100%
      G6            1            0%          100%           100%
      G7            1            0%          100%           100%
      G8            1            0%          100%           100%
      G9            1            0%          100%           100%
      G10           1            0%          100%           100%

      Students most at risk:
      Student  Group  Miss required
      s4       G4              100%
      s5       G5              100%

      Required courses missed most:
      Course  Students left out
      T                    4.00
      A                    3.00

      Sections that fill first:
      Section  Places  Fills  Around turn
      A             3   100%            3

      Added sections that would rescue the most students:
      Twin of  Places  Rescued  Displaced  Net gain  Margin
      T            +3     3.00       0.00      3.00   ±0.00
      A            +2     2.00       0.00      2.00   ±0.00
      """)
  })
}

test "a plan shows a trial's raise in a pair too, and only with its first twin" with scenarios {
  with_term(() => {
    write_numbered_groups(7)
    write_students([
      "s1,G1,L,L", "s2,G2,L,L", "s3,G3,L,L", "s4,G4,L T,L T", "s5,G5,L T,L T", "s6,G6,L T,L T",
      "s7,G7,L T,L T",
    ])
    write_sections(["L,L,1,,4,T", "T,T,0,,1,"], after_meets: ",extra,partners")
    expect run_command("plan t 4 --raise 2") == prints("""
      7 students, 2 sections, 2,000 lotteries
      Capacities raised by: 2
      Students who miss a required course, on average: 4.00
      Each chance is good to about 2.2 points, 19 times in 20.

      Sections to add:
      Twin of  Places  Rescued  Displaced  Net gain  Margin  Still miss
      L T       +4 +3     3.00       0.00      3.00   ±0.00        1.00
      T            +1     1.00       0.00      1.00   ±0.00        0.00

      Each group's chance of missing a required course:
      Group  Students  Before  After
      G1            1      0%     0%
      G2            1      0%     0%
      G3            1      0%     0%
      G4            1    100%     0%
      G5            1    100%     0%
      G6            1    100%     0%
      G7            1    100%     0%
      """)
  })
}

test "a misspelled `partners` gets a warning, even if the file has `extra`" with scenarios {
  with_term(() => {
    write_numbered_groups(2)
    write_students(["s1,G1,LEC LAB,LEC LAB", "s2,G2,LEC LAB,LEC LAB"])
    write_sections(["LEC,LEC,1,,,LAB", "LAB,LAB,1,,,"], after_meets: ",extra,partner")
    no_steps = prints("""
      2 students, 2 sections, 2,000 lotteries
      Students who miss a required course, on average: 1.00
      Each chance is good to about 2.2 points, 19 times in 20.

      Sections to add: none

      Each group's chance of missing a required course:
      Group  Students  Before  After
      G1            1      0%     0%
      G2            1    100%   100%
      """)
    expect run_command("plan t 2") == CommandResult {
      ..no_steps,
      stderr: `odds: sections.csv: ignoring column "partner". `
        + "Sections to pair go in a column \"partners\".\n",
    }
  })
}

test "each column that's ignored in sections.csv gets one warning, if an optional one is absent" (
  columns: List<Column>,
) with scenarios {
  (extra, partners) =
    (`A twin's places go in a column "extra".`, `Sections to pair go in a column "partners".`)
  (headings, cells, advice) = each(
    ("", "", "{extra} {partners}"),
    (",Extra", ",1", partners),
    (",Partners", ",", extra),
    (",partners,extra", ",,1", ""),
  )
  with_term(() => {
    write_sections(sample_sections.map(row => row + cells), after_meets: headings)
    without = commands.map(command => run_command(command))
    known = ["section", "course", "capacity", "meets", "extra", "partners"]
    ignored = add_ignored("t/sections.csv", known, columns)
    stderr = if advice == "" { "" } else { warnings("sections.csv", ignored, advice) }
    for at, command in commands {
      expect run_command(command) == CommandResult { ..without[at], stderr }
    }
  })
}

test "two ignored columns may have the same name" with scenarios {
  with_term(() => {
    without = run_command("lottery t 1")
    write_file("t/groups.csv", "group,note,Note\nSeniors,,\nJuniors,,\n")
    stderr = warnings("groups.csv", ["note", "note"], "The first row chooses first.")
    expect run_command("lottery t 1") == CommandResult { ..without, stderr }
  })
}

test "an ignored column never changes the output or the exit code, even if it's repeated" (
  columns: List<Column>,
) with scenarios {
  (file, known) = each(
    ("t/groups.csv", "group"),
    ("t/sections.csv", "section course capacity meets extra partners"),
    ("t/students.csv", "student group required timetables"),
  )
  with_term(() => {
    without = commands.map(command => run_command(command))
    again = columns.map(column => Column { ..column, heading: column.heading.upper_ascii() })
    _ = add_ignored(file, known.words().list(), columns + again)
    for at, command in commands {
      done = run_command(command)
      expect done.exit_code == 0 and done.stdout == without[at].stdout
    }
  })
}

test "ignored columns may come first, be repeated or have no name, in all three files"
    with scenarios {
  with_term(() => {
    write_file("t/groups.csv", "\u{feff}Note,Group,note\r\nx,G1,y\r\n,G2,\r\n")
    write_file(
      "t/sections.csv",
      "room,Section,Course,Capacity,Meets,ROOM,,\n1,A1,ART,1,,2,,\n3,A2,ART,1,,4,,\n",
    )
    write_file(
      "t/students.csv",
      "id,student,group,required,timetables,id\n7,s2,G2,ART,A1 | A2,7\n8,s1,G1,ART,A1 | A2,8\n",
    )
    week = prints("""
      turn,student,group,rank,sections,missing
      1,s1,G1,1,A1,
      2,s2,G2,2,A2,
      """)
    advice = `A twin's places go in a column "extra". Sections to pair go in a column "partners".`
    expect run_command("lottery t 1") == CommandResult {
      ..week,
      stderr: warnings("groups.csv", ["note", "note"], "The first row chooses first.")
        + warnings("sections.csv", ["room", "room", "", ""], advice),
    }
  })
}

test "a repeated column that's read is refused, with no warnings and before a wrong --add"
    with scenarios {
  with_term(() => {
    write_students(["s1,Seniors,ART,A1"])
    write_sections(["A1,ART,1,,,,1,2"], after_meets: ",note,note,extra,Extra")
    expect run_command("students t --add X") == CommandResult {
      exit_code: 1,
      stderr: "odds: sections.csv: two columns have the same name, on line 1\n",
    }
  })
}

test "a student's name is kept safe from a spreadsheet, and courses differ by their capitals"
    with scenarios {
  with_term(() => {
    write_numbered_groups(3)
    write_sections([
      "A1,ART,1,Mon 09:00-10:00,",
      "A2,Art,2,Mon 10:00-11:00,",
      "A3,Art,1,Mon 11:00-24:00,",
    ])
    write_students(["=1+1,G1,ART Art,A1 A2", `"Lee, Ann",G2,ART Art,A1 A2 | A2 A3`, "s3,G3,,"])
    expect run_command("lottery t 1") == prints("""
      turn,student,group,rank,sections,missing
      "1","'=1+1","G1","1","A1 A2",""
      2,"Lee, Ann",G2,2,A2 A3,ART
      3,s3,G3,,,
      """)
  })
}

test "a report may have one lottery, an empty group and nothing to rank" with scenarios {
  with_term(() => {
    write_numbered_groups(2)
    write_sections(["A1,ART,2,,"])
    write_students(["s1,G2,ART,A1"])
    expect run_command("report t -n 1") == prints("""
      1 student, 1 section, 1 lottery
      Students who miss a required course, on average: 0.00
      Each chance is good to about 98.0 points, 19 times in 20.

      Each group's chances:
      Group  Students  First choice  No timetable  Miss required
      G2            1          100%            0%             0%

      Students most at risk: none

      Required courses missed most: none

      Sections that fill first: none

      Added sections that would rescue the most students: none
      """)
  })
}

test "on a tie, a plan takes single twins in the file's order, and then a pair" with scenarios {
  with_term(() => {
    write_numbered_groups(8)
    write_students([
      "s1,G1,LEC LAB,LEC LAB",
      "s2,G2,LEC LAB,LEC LAB",
      "s3,G3,LEC LAB,LEC LAB",
      "s4,G4,C,C",
      "s5,G5,C,C",
      "s6,G6,D,D",
      "s7,G7,D,D",
      "s8,G8,,",
    ])
    write_sections(
      ["LEC,LEC,1,,2,LAB LAB", "LAB,LAB,1,,2,LEC", "D,D,1,,,", "C,C,1,,,"],
      after_meets: ",extra,partners",
    )
    expect run_command("plan t 4 -n 100") == prints("""
      8 students, 4 sections, 100 lotteries
      Students who miss a required course, on average: 4.00
      Each chance is good to about 9.8 points, 19 times in 20.

      Sections to add:
      Twin of  Places  Rescued  Displaced  Net gain  Margin  Still miss
      D            +1     1.00       0.00      1.00   ±0.00        3.00
      C            +1     1.00       0.00      1.00   ±0.00        2.00
      LEC LAB   +2 +2     2.00       0.00      2.00   ±0.00        0.00

      Each group's chance of missing a required course:
      Group  Students  Before  After
      G1            1      0%     0%
      G2            1    100%     0%
      G3            1    100%     0%
      G4            1      0%     0%
      G5            1    100%     0%
      G6            1      0%     0%
      G7            1    100%     0%
      G8            1      0%     0%
      """)
  })
}

test "with a raise, a trial's twin may pass 32,767 places, and leave no room for another"
    with scenarios {
  with_term(() => {
    write_numbered_groups(2)
    write_sections(["A,A,32766,,32767", "T,T,0,,32767"])
    write_students(["s1,G1,A,A", "s2,G2,A T,A T | A"])
    expect run_command("lottery t 1 --add T --add T --raise 1") == CommandResult {
      exit_code: 2,
      stderr: "odds: with its twins, \"T\" would have more than 65,534 places\n",
    }

    expect run_command("plan t 2 --add A --raise 1 -n 100") == prints("""
      2 students, 2 sections, 100 lotteries
      Capacities raised by: 1
      With twins of: A
      Students who miss a required course, on average: 1.00
      Each chance is good to about 9.8 points, 19 times in 20.

      Sections to add:
      Twin of  Places  Rescued  Displaced  Net gain  Margin  Still miss
      T        +32768     1.00       0.00      1.00   ±0.00        0.00

      Each group's chance of missing a required course:
      Group  Students  Before  After
      G1            1      0%     0%
      G2            1    100%     0%
      """)
  })
}

test "a missing file is reported before a mistake in another" with scenarios {
  with_term(() => {
    write_file("u/groups.csv", "group\n")
    write_file("u/sections.csv", "section,course,capacity,meets\nA1,ART,1,\n")
    expect run_command("verify u") == CommandResult {
      exit_code: 2,
      stderr: "odds: \"u/students.csv\": no such file or folder\n",
    }
  })
}
