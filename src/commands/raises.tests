// What --raise does to open and cancelled sections. trials.tests has what it does to trials.
import server/scenarios { CommandResult, run_command }
import ./sample {
  commands, prints, with_term, write_numbered_groups, write_sections, write_students,
}

test "a raise adds places to each section, but not to its twins" with scenarios {
  with_term(() => {
    write_numbered_groups(6)
    write_sections(["A-1,A,1,Mon 09:00-10:00,", "B-1,B,1,Tue 09:00-10:00,0"])
    write_students([
      "s1,G1,A B,A-1 B-1", "s2,G2,A,A-1", "s3,G3,A,A-1", "s4,G4,A,A-1", "s5,G5,B,B-1",
      "s6,G6,B,B-1",
    ])
    expect run_command("report t --raise 2") == prints("""
      6 students, 2 sections, 2,000 lotteries
      Capacities raised by: 2
      Students who miss a required course, on average: 1.00
      Each chance is good to about 2.2 points, 19 times in 20.

      Each group's chances:
      Group  Students  First choice  No timetable  Miss required
      G1            1          100%            0%             0%
      G2            1          100%            0%             0%
      G3            1          100%            0%             0%
      G4            1            0%          100%           100%
      G5            1          100%            0%             0%
      G6            1          100%            0%             0%

      Students most at risk:
      Student  Group  Miss required
      s4       G4              100%

      Required courses missed most:
      Course  Students left out
      A                    1.00

      Sections that fill first:
      Section  Places  Fills  Around turn
      A-1           3   100%            3
      B-1           3   100%            6

      Added sections that would rescue the most students:
      Twin of  Places  Rescued  Displaced  Net gain  Margin
      A-1          +1     1.00       0.00      1.00   ±0.00
      """)
    expect run_command("verify t --raise 1 --add A-1")
      == prints("The lanes matched a plain run in 2,000 lotteries.")
  })
}

test "a cancelled section stays closed in a raise" with scenarios {
  with_term(() => {
    write_numbered_groups(4)
    write_sections([
      "A-1,A,1,Mon 09:00-10:00,",
      "A-2,A,0,Tue 09:00-10:00,",
      "A-3,A,0,Wed 09:00-10:00,0",
    ])
    write_students([
      "s1,G1,A,A-1",
      "s2,G2,A,A-2 | A-1",
      "s3,G3,A,A-3 | A-1",
      "s4,G4,A,A-2 | A-3 | A-1",
    ])
    expect run_command("students t --raise 2") == prints("""
      student,group,first_choice,no_timetable,misses_required
      s1,G1,1.0000,0.0000,0.0000
      s2,G2,0.0000,0.0000,0.0000
      s3,G3,0.0000,0.0000,0.0000
      s4,G4,0.0000,1.0000,1.0000
      """)
  })
}

test "a section is raised once, and the last --raise counts" with scenarios {
  with_term(() => {
    write_numbered_groups(6)
    write_sections(["A-1,A,1,Mon 09:00-10:00,"])
    write_students([
      "s1,G1,A,A-1", "s2,G2,A,A-1", "s3,G3,A,A-1", "s4,G4,A,A-1", "s5,G5,A,A-1", "s6,G6,A,A-1",
    ])
    expect run_command("lottery t 1 --add A-1 --raise 2 --add A-1") == prints("""
      turn,student,group,rank,sections,missing
      1,s1,G1,1,A-1,
      2,s2,G2,1,A-1,
      3,s3,G3,1,A-1,
      4,s4,G4,1,A-1,
      5,s5,G5,1,A-1,
      6,s6,G6,,,A
      """)
    expect run_command("plan t 1 --raise 5 --raise 0") == prints("""
      6 students, 1 section, 2,000 lotteries
      Students who miss a required course, on average: 5.00
      Each chance is good to about 2.2 points, 19 times in 20.

      Sections to add:
      Twin of  Places  Rescued  Displaced  Net gain  Margin  Still miss
      A-1          +1     1.00       0.00      1.00   ±0.00        4.00

      Each group's chance of missing a required course:
      Group  Students  Before  After
      G1            1      0%     0%
      G2            1    100%     0%
      G3            1    100%   100%
      G4            1    100%   100%
      G5            1    100%   100%
      G6            1    100%   100%
      """)
  })
}

test "a plan is priced on top of a raise" with scenarios {
  with_term(() => {
    write_sections(["A-1,A,2,Mon 09:00-10:00,", "B-1,B,1,Tue 09:00-10:00,3"])
    write_students([
      "s1,Seniors,A,A-1", "s2,Seniors,A,A-1", "s3,Seniors,A,A-1", "s4,Seniors,A,A-1",
      "s5,Seniors,A,A-1", "s6,Seniors,A,A-1", "s7,Seniors,A,A-1", "s8,Seniors,A,A-1",
      "s9,Juniors,B,B-1", "s10,Juniors,B,B-1", "s11,Juniors,B,B-1", "s12,Juniors,B,B-1",
    ])
    expect run_command("plan t 4 --add A-1 --raise 1") == prints("""
      12 students, 2 sections, 2,000 lotteries
      Capacities raised by: 1
      With twins of: A-1
      Students who miss a required course, on average: 5.00
      Each chance is good to about 2.2 points, 19 times in 20.

      Sections to add:
      Twin of  Places  Rescued  Displaced  Net gain  Margin  Still miss
      A-1          +2     2.00       0.00      2.00   ±0.00        3.00
      B-1          +3     2.00       0.00      2.00   ±0.00        1.00
      A-1          +2     1.00       0.00      1.00   ±0.00        0.00

      Each group's chance of missing a required course:
      Group    Students  Before  After
      Seniors         8   37.5%     0%
      Juniors         4   50.0%     0%
      """)
  })
}

test "a raise of 0 changes nothing" with scenarios {
  command = each(commands)
  with_term(() => {
    expect run_command("{command} --raise 0") == run_command(command)
  })
}

test "every command refuses a raise that isn't from 0 to 999" with scenarios {
  command = each(commands)
  (value, message) = each(
    ("1000", "--raise: has to be from 0 to 999"),
    ("-1", "--raise: has to be from 0 to 999"),
    ("65536", "--raise: has to be from 0 to 999"),
    ("1.5", "--raise has to be an integer"),
    ("", "--raise needs a value after it: N"),
  )
  with_term(() => {
    expect run_command("{command} --raise {value}")
      == CommandResult { exit_code: 2, stderr: "odds: {message} (see --help)\n" }
  })
}

test "a raise may take a section past what the file allows" with scenarios {
  with_term(() => {
    write_numbered_groups(3)
    write_sections(["BIG-1,BIG,32767,Mon 09:00-10:00,", "B-1,B,1,Tue 09:00-10:00,"])
    write_students(["s1,G1,BIG B,BIG-1 B-1", "s2,G2,BIG B,BIG-1 B-1", "s3,G3,BIG B,BIG-1 B-1"])
    expect run_command("lottery t 3 --raise 999") == prints("""
      turn,student,group,rank,sections,missing
      1,s1,G1,1,BIG-1 B-1,
      2,s2,G2,1,BIG-1 B-1,
      3,s3,G3,1,BIG-1 B-1,
      """)
  })
}

test "a twin is refused if the raise leaves it no room" with scenarios {
  command = each(commands)
  with_term(() => {
    write_sections(["A-1,A,32766,,32767", "B-1,B,0,,32767"])
    write_students(["s1,Seniors,A B,A-1 B-1"])
    expect run_command("{command} --add A-1 --add B-1 --raise 1").exit_code == 0
    expect run_command("{command} --add A-1 --raise 2") == CommandResult {
      exit_code: 2,
      stderr: "odds: with its twins, \"A-1\" would have more than 65,534 places\n",
    }

    expect run_command("{command} --add B-1 --add B-1 --raise 1") == CommandResult {
      exit_code: 2,
      stderr: "odds: with its twins, \"B-1\" would have more than 65,534 places\n",
    }
  })
}
