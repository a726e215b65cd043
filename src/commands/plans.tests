// Plans, and the partners that they try as pairs.
import server/scenarios { CommandResult, run_command, write_file }
import ./sample {
  commands, prints, sample_sections, with_term, write_numbered_groups, write_sections,
  write_students,
}

test "a plan may repeat a section, and ends when nothing gains" with scenarios {
  with_term(() => {
    write_file("t/groups.csv", "group\nSeniors\nVisitors\nJuniors\n")
    write_sections([
      "A-1,A,1,Mon 09:00-10:00,3",
      "A-2,A,1,Tue 09:00-10:00,3",
      "B-1,B,2,Wed 09:00-10:00,",
    ])
    write_students([
      "s1,Seniors,A,A-1 | A-2",
      "s2,Seniors,A,A-1 | A-2",
      "s3,Seniors,A,A-1 | A-2",
      "s4,Seniors,A,A-1 | A-2",
      "s5,Seniors,A,A-1 | A-2",
      "s6,Juniors,B,B-1",
      "s7,Juniors,B,B-1",
      "s8,Juniors,B,B-1",
      "s9,Juniors,B,B-1",
      "s10,Juniors,B,B-1",
    ])
    expect run_command("plan t 5") == prints("""
      10 students, 3 sections, 2,000 lotteries
      Students who miss a required course, on average: 6.00
      Each chance is good to about 2.2 points, 19 times in 20.

      Sections to add:
      Twin of  Places  Rescued  Displaced  Net gain  Margin  Still miss
      A-1          +3     3.00       0.00      3.00   ±0.00        3.00
      B-1          +2     2.00       0.00      2.00   ±0.00        1.00
      B-1          +2     1.00       0.00      1.00   ±0.00        0.00

      Each group's chance of missing a required course:
      Group    Students  Before  After
      Seniors         5   60.0%     0%
      Juniors         5   60.0%     0%
      """)
  })
}

test "one step may rescue a student whom another displaced" with scenarios {
  with_term(() => {
    write_numbered_groups(4)
    write_sections(["A-1,A,1,Mon 09:00-10:00,2", "B-1,B,1,Tue 09:00-10:00,"])
    write_students(["s1,G1,A,A-1", "s2,G2,A,A-1 B-1", "s3,G3,A,A-1", "s4,G4,B,B-1"])
    expect run_command("plan t 2 -n 100") == prints("""
      4 students, 2 sections, 100 lotteries
      Students who miss a required course, on average: 2.00
      Each chance is good to about 9.8 points, 19 times in 20.

      Sections to add:
      Twin of  Places  Rescued  Displaced  Net gain  Margin  Still miss
      A-1          +2     2.00       1.00      1.00   ±0.00        1.00
      B-1          +1     1.00       0.00      1.00   ±0.00        0.00

      Each group's chance of missing a required course:
      Group  Students  Before  After
      G1            1      0%     0%
      G2            1    100%     0%
      G3            1    100%     0%
      G4            1      0%     0%
      """)
  })
}

test "a plan may have no steps, but has to be allowed one" with scenarios {
  with_term(() => {
    expect run_command("plan t 3 --add ART-1").stdout
      .contains("\n\nSections to add: none\n\nEach group's")
    expect run_command("plan t 0").exit_code == 2
  })
}

test "a plan tries pairs, and starts from the twins of --add" with scenarios {
  with_term(() => {
    write_sections(
      [
        "LEC-1,LEC,1,Mon 09:00-10:00,10,",
        "LAB-1,LAB,1,Tue 14:00-17:00,4,LEC-1",
        "C-1,C,2,Wed 09:00-10:00,,",
        "D-1,D,1,Thu 09:00-10:00,,",
      ],
      after_meets: ",extra,partners",
    )
    write_students([
      "s1,Seniors,LEC LAB,LEC-1 LAB-1",
      "s2,Seniors,LEC LAB,LEC-1 LAB-1",
      "s3,Seniors,LEC LAB,LEC-1 LAB-1",
      "s4,Seniors,LEC LAB,LEC-1 LAB-1",
      "s5,Seniors,LEC LAB,LEC-1 LAB-1",
      "s6,Juniors,C,C-1",
      "s7,Juniors,C,C-1",
      "s8,Juniors,C,C-1",
      "s9,Juniors,C,C-1",
      "s10,Juniors,D,D-1",
      "s11,Juniors,D,D-1",
    ])
    expect run_command("plan t 3") == prints("""
      11 students, 4 sections, 2,000 lotteries
      Students who miss a required course, on average: 7.00
      Each chance is good to about 2.2 points, 19 times in 20.

      Sections to add:
      Twin of      Places  Rescued  Displaced  Net gain  Margin  Still miss
      C-1              +2     2.00       0.00      2.00   ±0.00        5.00
      LEC-1 LAB-1  +10 +4     4.00       0.00      4.00   ±0.00        1.00

      Each group's chance of missing a required course:
      Group    Students  Before  After
      Seniors         5   80.0%     0%
      Juniors         6   50.0%  16.7%
      """)
    expect run_command("plan t 1 --add C-1 -n 20") == prints("""
      11 students, 4 sections, 20 lotteries
      With twins of: C-1
      Students who miss a required course, on average: 5.00
      Each chance is good to about 21.9 points, 19 times in 20.

      Sections to add:
      Twin of  Places  Rescued  Displaced  Net gain   Margin  Still miss
      D-1          +1     1.00       0.00      1.00  unknown        4.00

      Each group's chance of missing a required course:
      Group    Students  Before  After
      Seniors         5   80.0%  80.0%
      Juniors         6   16.7%     0%
      """)
  })
}

test "on a tie, a plan takes single twins in the file's order, and then a pair" with scenarios {
  with_term(() => {
    write_numbered_groups(8)
    write_students([
      "s1,G1,LEC LAB,LEC LAB",
      "s2,G2,LEC LAB,LEC LAB",
      "s3,G3,LEC LAB,LEC LAB",
      "s4,G4,C,C",
      "s5,G5,C,C",
      "s6,G6,D,D",
      "s7,G7,D,D",
      "s8,G8,,",
    ])
    write_sections(
      ["LEC,LEC,1,,2,LAB LAB", "LAB,LAB,1,,2,LEC", "D,D,1,,,", "C,C,1,,,"],
      after_meets: ",extra,partners",
    )
    expect run_command("plan t 4 -n 100") == prints("""
      8 students, 4 sections, 100 lotteries
      Students who miss a required course, on average: 4.00
      Each chance is good to about 9.8 points, 19 times in 20.

      Sections to add:
      Twin of  Places  Rescued  Displaced  Net gain  Margin  Still miss
      D            +1     1.00       0.00      1.00   ±0.00        3.00
      C            +1     1.00       0.00      1.00   ±0.00        2.00
      LEC LAB   +2 +2     2.00       0.00      2.00   ±0.00        0.00

      Each group's chance of missing a required course:
      Group  Students  Before  After
      G1            1      0%     0%
      G2            1    100%     0%
      G3            1    100%     0%
      G4            1      0%     0%
      G5            1    100%     0%
      G6            1      0%     0%
      G7            1    100%     0%
      G8            1      0%     0%
      """)
  })
}

test "every command refuses a partner that isn't another section" with scenarios {
  command = each(commands)
  (partners, message) = each(
    ("LEC-1 LEC-9", `there is no section "LEC-9"`),
    ("LAB-1", `section "LAB-1" can't be its own partner`),
  )
  with_term(() => {
    write_sections(
      ["LEC-1,LEC,1,Mon 09:00-10:00,,LAB-1", "LAB-1,LAB,1,Tue 14:00-17:00,,{partners}"],
      after_meets: ",extra,partners",
    )
    write_students(["s1,Seniors,LEC LAB,LEC-1 LAB-1"])
    expect run_command(command)
      == CommandResult { exit_code: 1, stderr: "odds: sections.csv: line 3: {message}\n" }
  })
}

test "partners change nobody's classes, and get no warning" with scenarios {
  command = each(commands.filter(command => not command.starts_with("plan")))
  flags = each("", " --add ART-2")
  with_term(() => {
    without = run_command(command + flags)
    rows = sample_sections
    write_sections(["{rows[0]},BIO-1", "{rows[1]},ART-1", "{rows[2]},"], after_meets: ",partners")
    expect run_command(command + flags) == without
  })
}
