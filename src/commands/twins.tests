// The twins of --add, and the limit on them.
import server/scenarios { CommandResult, run_command, write_file }
import ./sample {
  commands, prints, sample_sections, with_term, write_numbered_groups, write_sections,
  write_students,
}

test "each --add opens a twin, and the report prices one more" with scenarios {
  with_term(() => {
    write_numbered_groups(6)
    write_sections(["A-1,A,1,Mon 09:00-10:00,5", "B-1,B,1,Tue 09:00-10:00,"])
    write_students([
      "s1,G1,A B,A-1 B-1", "s2,G2,A,A-1", "s3,G3,B,B-1", "s4,G4,B,B-1", "s5,G5,B,B-1",
      "s6,G6,B,B-1",
    ])
    expect run_command("report t --add B-1 --add A-1 --add B-1") == prints("""
      6 students, 2 sections, 2,000 lotteries
      With twins of: B-1 A-1 B-1
      Students who miss a required course, on average: 2.00
      Each chance is good to about 2.2 points, 19 times in 20.

      Each group's chances:
      Group  Students  First choice  No timetable  Miss required
      G1            1          100%            0%             0%
      G2            1          100%            0%             0%
      G3            1          100%            0%             0%
      G4            1          100%            0%             0%
      G5            1            0%          100%           100%
      G6            1            0%          100%           100%

      Students most at risk:
      Student  Group  Miss required
      s5       G5              100%
      s6       G6              100%

      Required courses missed most:
      Course  Students left out
      B                    2.00

      Sections that fill first:
      Section  Places  Fills  Around turn
      B-1           3   100%            4

      Added sections that would rescue the most students:
      Twin of  Places  Rescued  Displaced  Net gain  Margin
      B-1          +1     1.00       0.00      1.00   ±0.00
      """)
    expect run_command("lottery t 1 --add B-1 --add A-1 --add B-1") == prints("""
      turn,student,group,rank,sections,missing
      1,s1,G1,1,A-1 B-1,
      2,s2,G2,1,A-1,
      3,s3,G3,1,B-1,
      4,s4,G4,1,B-1,
      5,s5,G5,,,B
      6,s6,G6,,,B
      """)
    expect run_command("verify t -n 20 --add B-1 --add A-1 --add B-1")
      == prints("The lanes matched a plain run in 20 lotteries.")
  })
}

test "a twin with no places can't be added" with scenarios {
  with_term(() => {
    write_sections(sample_sections.map(row => "{row},0"))
    expect run_command("lottery t 5 --add ART-1") == CommandResult {
      exit_code: 2,
      stderr: "odds: a twin of \"ART-1\" would have no places. Give it some in the column \"extra\".\n",
    }
  })
}

test "every command refuses a twin that can't be opened, and names its section" with scenarios {
  command = each(commands)
  (flags, message) = each(
    ("--add B-1 --add X", `there is no section "X"`),
    (
      "--add C-1 --add B-1",
      `a twin of "C-1" would have no places. Give it some in the column "extra".`,
    ),
    (
      "--add BIG-1 --add BIG-1 --add B-1",
      `with its twins, "BIG-1" would have more than 65,534 places`,
    ),
  )
  with_term(() => {
    write_sections(["BIG-1,BIG,1,Mon 09:00-10:00,32767", "B-1,B,1,Tue 09:00-10:00,", "C-1,C,0,,"])
    write_students(["s1,Seniors,BIG,BIG-1"])
    expect run_command("{command} {flags}")
      == CommandResult { exit_code: 2, stderr: "odds: {message}\n" }

    // A mistake in a file comes first.
    write_file("t/groups.csv", "group\nJuniors\n")
    expect run_command("{command} {flags}").exit_code == 1
  })
}

test "twins may bring a section to exactly 65,534 places" with scenarios {
  command = each(commands)
  with_term(() => {
    write_sections(["A-1,A,32767,,", "B-1,B,0,,32767"])
    write_students(["s1,Seniors,A B,A-1 B-1"])
    expect run_command("{command} --add A-1 --add B-1 --add B-1").exit_code == 0
  })
}
