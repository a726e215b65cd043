// What each command prints for the sample term. The tests in commands/ take one subject each.
import server/scenarios { CommandResult, run_command, write_file }
import ./commands/sample {
  prints, with_term, write_numbered_groups, write_sections, write_students,
}

test "one lottery, with and without an added section" with scenarios {
  with_term(() => {
    expect run_command("lottery t 1") == prints("""
      turn,student,group,rank,sections,missing
      1,Sam,Seniors,1,ART-1,
      2,Bo,Juniors,1,ART-1 BIO-1,
      3,Ann,Juniors,2,ART-2,
      """)
    expect run_command("lottery t 5") == prints("""
      turn,student,group,rank,sections,missing
      1,Sam,Seniors,1,ART-1,
      2,Ann,Juniors,1,ART-1,
      3,Bo,Juniors,2,BIO-1,ART
      """)
    expect run_command("lottery t 5 --add ART-1").stdout.ends_with("3,Bo,Juniors,1,ART-1 BIO-1,\n")
  })
}

// Ann goes before Bo in just one of the first five lotteries.
test "every student's chances" with scenarios {
  with_term(() => {
    expect run_command("students t -n 5") == prints("""
      student,group,first_choice,no_timetable,misses_required
      Ann,Juniors,0.2000,0.0000,0.0000
      Bo,Juniors,0.8000,0.0000,0.2000
      Sam,Seniors,1.0000,0.0000,0.0000
      """)
    expect run_command("students t -n 0").exit_code == 2
  })
}

test "the report" with scenarios {
  with_term(() => {
    expect run_command("report t -n 5") == prints("""
      3 students, 3 sections, 5 lotteries
      Students who miss a required course, on average: 0.20
      Each chance is good to about 43.8 points, 19 times in 20.

      Each group's chances:
      Group    Students  First choice  No timetable  Miss required
      Seniors         1          100%            0%             0%
      Juniors         2         50.0%            0%          10.0%

      Students most at risk:
      Student  Group    Miss required
      Bo       Juniors          20.0%

      Required courses missed most:
      Course  Students left out
      ART                  0.20

      Sections that fill first:
      Section  Places  Fills  Around turn
      ART-1         2   100%            2
      ART-2         1  80.0%            3

      Added sections that would rescue the most students:
      Twin of  Places  Rescued  Displaced  Net gain   Margin
      ART-1        +2     0.20       0.00      0.20  unknown
      """)
    expect run_command("report t --seed 2").stdout != run_command("report t").stdout
  })
}

test "a report may have one lottery, an empty group and nothing to rank" with scenarios {
  with_term(() => {
    write_numbered_groups(2)
    write_sections(["A1,ART,2,,"])
    write_students(["s1,G2,ART,A1"])
    expect run_command("report t -n 1") == prints("""
      1 student, 1 section, 1 lottery
      Students who miss a required course, on average: 0.00
      Each chance is good to about 98.0 points, 19 times in 20.

      Each group's chances:
      Group  Students  First choice  No timetable  Miss required
      G2            1          100%            0%             0%

      Students most at risk: none

      Required courses missed most: none

      Sections that fill first: none

      Added sections that would rescue the most students: none
      """)
  })
}

test "the lanes are checked against plain runs" with scenarios {
  with_term(() => {
    expect run_command("verify t -n 40") == prints("The lanes matched a plain run in 40 lotteries.")
  })
}

test "mistakes have a message and an exit code" with scenarios {
  with_term(() => {
    expect run_command("lottery t 0").exit_code == 2
    expect run_command("lottery t 1 --add X")
      == CommandResult { exit_code: 2, stderr: "odds: there is no section \"X\"\n" }
    expect run_command("lottery u 1")
      == CommandResult { exit_code: 2, stderr: "odds: \"u/groups.csv\": no such file or folder\n" }

    write_file("t/groups.csv", "group\nJuniors\n")
    expect run_command("lottery t 1") == CommandResult {
      exit_code: 1,
      stderr: "odds: students.csv: line 4: there is no group \"Seniors\"\n",
    }
  })
}
