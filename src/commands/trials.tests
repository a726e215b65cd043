// Trial sections, with a raise and without.
import server/scenarios { CommandResult, run_command }
import ./sample { prints, with_term, write_numbered_groups, write_sections, write_students }

test "a trial section costs no first choice, but keeps its rank and its twin" with scenarios {
  with_term(() => {
    write_sections(["A-1,A,1,Mon 09:00-09:50,0", "A-T,A,0,Tue 09:00-09:50,1"])
    write_students(["s1,Seniors,A,A-T | A-1", "s2,Juniors,A,A-T | A-1"])
    expect run_command("report t -n 100") == prints("""
      2 students, 2 sections, 100 lotteries
      Students who miss a required course, on average: 1.00
      Each chance is good to about 9.8 points, 19 times in 20.

      Each group's chances:
      Group    Students  First choice  No timetable  Miss required
      Seniors         1          100%            0%             0%
      Juniors         1            0%          100%           100%

      Students most at risk:
      Student  Group    Miss required
      s2       Juniors           100%

      Required courses missed most:
      Course  Students left out
      A                    1.00

      Sections that fill first:
      Section  Places  Fills  Around turn
      A-1           1   100%            1

      Added sections that would rescue the most students:
      Twin of  Places  Rescued  Displaced  Net gain  Margin
      A-T          +1     1.00       0.00      1.00   ±0.00
      """)
    expect run_command("lottery t 1") == prints("""
      turn,student,group,rank,sections,missing
      1,s1,Seniors,2,A-1,
      2,s2,Juniors,,,A
      """)
    expect run_command("lottery t 1 --add A-T") == prints("""
      turn,student,group,rank,sections,missing
      1,s1,Seniors,1,A-T,
      2,s2,Juniors,2,A-1,
      """)
  })
}

test "a clash or a cancelled section costs the first choice, unless it's in a trial"
    with scenarios {
  with_term(() => {
    write_sections([
      "A-1,A,20,Mon 09:00-09:50,",
      "A-T,A,0,Tue 09:00-09:50,5",
      "A-U,A,0,Wed 09:00-09:50,5",
      "A-X,A,0,Thu 09:00-09:50,",
      "A-Y,A,0,Fri 09:00-09:50,0",
      "B-1,B,20,Mon Tue 09:30-10:20,",
    ])
    write_students([
      "s1,Seniors,A,A-T | B-1 A-U | A-1",
      "s2,Seniors,A,A-X | A-1",
      "s3,Seniors,A,A-T | A-Y | A-1",
      "s4,Seniors,A,A-T B-1 | A-1",
      "s5,Seniors,A,A-T | A-1 B-1 | A-1",
      "s6,Seniors,A,A-T | A-U",
      "s7,Seniors,A,A-1 B-1 A-U | A-1",
      "s8,Seniors,A,A-1 | A-T",
    ])
    sheet = prints("""
      student,group,first_choice,no_timetable,misses_required
      s1,Seniors,1.0000,0.0000,0.0000
      s2,Seniors,0.0000,0.0000,0.0000
      s3,Seniors,0.0000,0.0000,0.0000
      s4,Seniors,1.0000,0.0000,0.0000
      s5,Seniors,0.0000,0.0000,0.0000
      s6,Seniors,0.0000,1.0000,1.0000
      s7,Seniors,1.0000,0.0000,0.0000
      s8,Seniors,1.0000,0.0000,0.0000
      """)
    expect run_command("students t -n 20") == CommandResult {
      ..sheet,
      stderr: "odds: skipping timetable 1 of s4: A-T clashes with B-1\n"
        + "odds: skipping timetable 2 of s5: A-1 clashes with B-1\n"
        + "odds: skipping timetable 1 of s7: A-1 clashes with B-1\n",
    }
  })
}

test "a trial section that has been added can be a first choice" with scenarios {
  with_term(() => {
    write_numbered_groups(4)
    write_sections([
      "A-1,A,1,Mon 09:00-10:00,",
      "A-T,A,0,Sat 09:00-10:00,1",
      "A-U,A,0,Sun 09:00-10:00,1",
    ])
    write_students([
      "s1,G1,A,A-U | A-T | A-1",
      "s2,G2,A,A-U | A-T | A-1",
      "s3,G3,A,A-U | A-T | A-1",
      "s4,G4,A,A-U | A-T | A-1",
    ])
    expect run_command("students t --add A-T --add A-T") == prints("""
      student,group,first_choice,no_timetable,misses_required
      s1,G1,1.0000,0.0000,0.0000
      s2,G2,1.0000,0.0000,0.0000
      s3,G3,0.0000,0.0000,0.0000
      s4,G4,0.0000,1.0000,1.0000
      """)
  })
}

test "a trial section is only raised once it has a twin, which is priced that way" with scenarios {
  with_term(() => {
    write_numbered_groups(5)
    write_sections(["A-1,A,1,Mon 09:00-10:00,0", "A-T,A,0,Sat 09:00-10:00,1"])
    write_students([
      "s1,G1,A,A-T | A-1", "s2,G2,A,A-T | A-1", "s3,G3,A,A-T | A-1", "s4,G4,A,A-T | A-1",
      "s5,G5,A,A-T | A-1",
    ])
    expect run_command("students t --raise 1") == prints("""
      student,group,first_choice,no_timetable,misses_required
      s1,G1,1.0000,0.0000,0.0000
      s2,G2,1.0000,0.0000,0.0000
      s3,G3,0.0000,1.0000,1.0000
      s4,G4,0.0000,1.0000,1.0000
      s5,G5,0.0000,1.0000,1.0000
      """)
    expect run_command("lottery t 1 --raise 1 --add A-T") == prints("""
      turn,student,group,rank,sections,missing
      1,s1,G1,1,A-T,
      2,s2,G2,1,A-T,
      3,s3,G3,2,A-1,
      4,s4,G4,2,A-1,
      5,s5,G5,,,A
      """)
    expect run_command("report t --raise 1").stdout
      .ends_with("A-T          +2     2.00       0.00      2.00   ±0.00\n")
    expect run_command("plan t 3 --raise 1").stdout.contains("""
      Twin of  Places  Rescued  Displaced  Net gain  Margin  Still miss
      A-T          +2     2.00       0.00      2.00   ±0.00        1.00
      A-T          +1     1.00       0.00      1.00   ±0.00        0.00
      """)
    expect run_command("verify t -n 20 --raise 1")
      == prints("The lanes matched a plain run in 20 lotteries.")
  })
}

test "the places of a trial's first twin include the raise" with scenarios {
  with_term(() => {
    write_numbered_groups(10)
    write_sections(["A,A,1,,2", "T,T,0,,1"])
    write_students([
      "s1,G1,A,A", "s2,G2,A,A", "s3,G3,A,A", "s4,G4,A,A", "s5,G5,A,A", "s6,G6,A,A", "s7,G7,T,T",
      "s8,G8,T,T", "s9,G9,T,T", "s10,G10,T,T",
    ])
    expect run_command("report t --raise 2 --top 2") == prints("""
      10 students, 2 sections, 2,000 lotteries
      Capacities raised by: 2
      Students who miss a required course, on average: 7.00
      Each chance is good to about 2.2 points, 19 times in 20.

      Each group's chances:
      Group  Students  First choice  No timetable  Miss required
      G1            1          100%            0%             0%
      G2            1          100%            0%             0%
      G3            1          100%            0%             0%
      G4            1            0%          100%           100%
      G5            1            0%          100%           100%
      G6            1            0%          100%           100%
      G7            1            0%          100%           100%
      G8            1            0%          100%           100%
      G9            1            0%          100%           100%
      G10           1            0%          100%           100%

      Students most at risk:
      Student  Group  Miss required
      s4       G4              100%
      s5       G5              100%

      Required courses missed most:
      Course  Students left out
      T                    4.00
      A                    3.00

      Sections that fill first:
      Section  Places  Fills  Around turn
      A             3   100%            3

      Added sections that would rescue the most students:
      Twin of  Places  Rescued  Displaced  Net gain  Margin
      T            +3     3.00       0.00      3.00   ±0.00
      A            +2     2.00       0.00      2.00   ±0.00
      """)
  })
}

test "a plan shows a trial's raise in a pair too, and only with its first twin" with scenarios {
  with_term(() => {
    write_numbered_groups(7)
    write_students([
      "s1,G1,L,L", "s2,G2,L,L", "s3,G3,L,L", "s4,G4,L T,L T", "s5,G5,L T,L T", "s6,G6,L T,L T",
      "s7,G7,L T,L T",
    ])
    write_sections(["L,L,1,,4,T", "T,T,0,,1,"], after_meets: ",extra,partners")
    expect run_command("plan t 4 --raise 2") == prints("""
      7 students, 2 sections, 2,000 lotteries
      Capacities raised by: 2
      Students who miss a required course, on average: 4.00
      Each chance is good to about 2.2 points, 19 times in 20.

      Sections to add:
      Twin of  Places  Rescued  Displaced  Net gain  Margin  Still miss
      L T       +4 +3     3.00       0.00      3.00   ±0.00        1.00
      T            +1     1.00       0.00      1.00   ±0.00        0.00

      Each group's chance of missing a required course:
      Group  Students  Before  After
      G1            1      0%     0%
      G2            1      0%     0%
      G3            1      0%     0%
      G4            1    100%     0%
      G5            1    100%     0%
      G6            1    100%     0%
      G7            1    100%     0%
      """)
  })
}

test "with a raise, a trial's twin may pass 32,767 places, and leave no room for another"
    with scenarios {
  with_term(() => {
    write_numbered_groups(2)
    write_sections(["A,A,32766,,32767", "T,T,0,,32767"])
    write_students(["s1,G1,A,A", "s2,G2,A T,A T | A"])
    expect run_command("lottery t 1 --add T --add T --raise 1") == CommandResult {
      exit_code: 2,
      stderr: "odds: with its twins, \"T\" would have more than 65,534 places\n",
    }

    expect run_command("plan t 2 --add A --raise 1 -n 100") == prints("""
      2 students, 2 sections, 100 lotteries
      Capacities raised by: 1
      With twins of: A
      Students who miss a required course, on average: 1.00
      Each chance is good to about 9.8 points, 19 times in 20.

      Sections to add:
      Twin of  Places  Rescued  Displaced  Net gain  Margin  Still miss
      T        +32768     1.00       0.00      1.00   ±0.00        0.00

      Each group's chance of missing a required course:
      Group  Students  Before  After
      G1            1      0%     0%
      G2            1    100%     0%
      """)
  })
}
