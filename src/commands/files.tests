// What the commands accept and refuse in a term's files: names, times and timetables.
import server/scenarios { CommandResult, run_command, write_file }
import ./sample {
  commands, prints, with_term, write_numbered_groups, write_sections, write_students,
}

test "a missing file is reported before a mistake in another" with scenarios {
  with_term(() => {
    write_file("u/groups.csv", "group\n")
    write_file("u/sections.csv", "section,course,capacity,meets\nA1,ART,1,\n")
    expect run_command("verify u") == CommandResult {
      exit_code: 2,
      stderr: "odds: \"u/students.csv\": no such file or folder\n",
    }
  })
}

test "a long file may be cut inside a character, but has to be UTF-8 to its end" with scenarios {
  with_term(() => {
    name = "€".repeat(70_000)
    rows = "student,group,required,timetables\n{name},Juniors,,BIO-1\n"
    write_file("t/students.csv", rows)
    expect run_command("lottery t 1").stdout.ends_with("\n1,{name},Juniors,1,BIO-1,\n")

    write_file("t/students.csv", concat([rows, [u8(0xe2)]]))
    write_file("t/groups.csv", each("group\nJuniors\n", ""))
    refused = run_command("lottery t 1")
    expect refused.exit_code == 2 and refused.stderr.contains("UTF-8")
  })
}

test "every command refuses an invisible character in a section's or course's name" with scenarios {
  (row, code) = each(("A2,ART\u{a0},1,,", "U+00A0"), ("A\u{200b}2,ART,1,,", "U+200B"))
  with_term(() => {
    write_sections(["A1,ART,1,,", row])
    write_students(["s1,Seniors,ART,A1", "s2,Juniors,ART,A1"])
    for command in commands {
      refused = run_command(command)
      expect refused.exit_code == 1 and refused.stdout == ""
      expect refused.stderr.starts_with("odds: sections.csv: line 3: ")
      expect refused.stderr.contains(code)
    }
  })
}

test "a student's name is kept safe from a spreadsheet, and courses differ by their capitals"
    with scenarios {
  with_term(() => {
    write_numbered_groups(3)
    write_sections([
      "A1,ART,1,Mon 09:00-10:00,",
      "A2,Art,2,Mon 10:00-11:00,",
      "A3,Art,1,Mon 11:00-24:00,",
    ])
    write_students(["=1+1,G1,ART Art,A1 A2", `"Lee, Ann",G2,ART Art,A1 A2 | A2 A3`, "s3,G3,,"])
    expect run_command("lottery t 1") == prints("""
      turn,student,group,rank,sections,missing
      "1","'=1+1","G1","1","A1 A2",""
      2,"Lee, Ann",G2,2,A2 A3,ART
      3,s3,G3,,,
      """)
  })
}

test "every command refuses an afternoon class on the 12-hour clock" with scenarios {
  (meets, advice) = each(
    ("Tue Thu 1:00-2:15", "01:00 or 13:00"),
    ("Tue Thu 12:30-1:45", "01:45 or 13:45"),
    ("Mon 09:00-09:50; Wed 7:30-8:45", "07:30 or 19:30"),
  )
  with_term(() => {
    write_sections(["A-1,A,5,Tue Thu 12:30-13:45,", "B-1,B,5,{meets},"])
    write_students(["s1,Seniors,A B,A-1 B-1 | A-1"])
    for command in commands + ["lottery t 1 --add A-1"] {
      expect run_command(command) == CommandResult {
        exit_code: 1,
        stderr: "odds: sections.csv: line 3: times are 24-hour, so write {advice} in \"{meets}\"\n",
      }
    }
  })
}

test "morning and night classes still run, and still clash" with scenarios {
  with_term(() => {
    write_file("t/groups.csv", "group\nSeniors\nJuniors\nSophomores\n")
    write_sections([
      "A-1,A,5,Mon 8:00-9:15,",
      "B-1,B,5,Mon 07:30-08:20,",
      "C-1,C,5,Tue 01:00-02:15,",
      "D-1,D,5,Tue 13:00-14:15,",
      "E-1,E,5,Tue 0:30-01:30,",
    ])
    write_students([
      "s1,Seniors,A B,A-1 B-1 | A-1",
      "s2,Juniors,C D,C-1 D-1 | C-1",
      "s3,Sophomores,C E,C-1 E-1 | E-1",
    ])
    week = prints("""
      turn,student,group,rank,sections,missing
      1,s1,Seniors,2,A-1,B
      2,s2,Juniors,1,C-1 D-1,
      3,s3,Sophomores,2,E-1,C
      """)
    expect run_command("lottery t 1") == CommandResult {
      ..week,
      stderr: "odds: skipping timetable 1 of s1: A-1 clashes with B-1\n"
        + "odds: skipping timetable 1 of s3: C-1 clashes with E-1\n",
    }
  })
}

test "a timetable that clashes is skipped, with a warning" with scenarios {
  with_term(() => {
    write_students(["Bo,Juniors,,ART-2 BIO-1|BIO-1"])
    expect run_command("lottery t 1") == CommandResult {
      stdout: "turn,student,group,rank,sections,missing\n1,Bo,Juniors,2,BIO-1,\n",
      stderr: "odds: skipping timetable 1 of Bo: ART-2 clashes with BIO-1\n",
    }
  })
}

test "a warning is one line, whatever is in the names" with scenarios {
  with_term(() => {
    row = "\"Bo\n\u{1b}[8m\",Juniors,,ART-2 BIO-1"
    write_students([row])
    expect run_command("lottery t 1").stderr
      == `odds: skipping timetable 1 of Bo\x0a\x1b[8m: ART-2 clashes with BIO-1` + "\n"
  })
}

test "every command refuses timetables on separate lines with no | between them" with scenarios {
  with_term(() => {
    write_sections(["A1,ART,1,,", "A2,ART,1,,"])
    write_students(["s1,Seniors,ART,\"A1\nA2\"", "s2,Juniors,ART,\"A1\nA2\""])
    for command in commands {
      expect run_command(command) == CommandResult {
        exit_code: 1,
        stderr: "odds: students.csv: line 2: timetable 1 has a line break in it. "
          + "Put | between timetables.\n",
      }
    }
  })
}

test "other line breaks are fine, and so are accents, other scripts and padded names"
    with scenarios {
  with_term(() => {
    write_numbered_groups(3)
    write_sections(["É1,ÉCO,1,,", " É2 ,ÉCO\t,1,,", "数学1,数学,3,,"])
    write_students([
      "s1,G1,\"ÉCO\n数学\",\"É1 数学1 |\nÉ2 数学1\"",
      "s2,G2,ÉCO 数学,\"\nÉ1 数学1\r\n| É2 数学1\n\"",
      "s3,G3,ÉCO,\"É1 |\n\nÉ2 |\n数学1\"",
    ])
    expect run_command("students t") == prints("""
      student,group,first_choice,no_timetable,misses_required
      s1,G1,1.0000,0.0000,0.0000
      s2,G2,0.0000,0.0000,0.0000
      s3,G3,0.0000,0.0000,1.0000
      """)
  })
}
