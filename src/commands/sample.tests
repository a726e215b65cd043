// A small term on a simulated machine, and the helpers that the commands' tests share.
import server/scenarios { CommandResult, write_file }
import ../main

// Sam always takes one of ART-1's two places. If Ann is next she takes the other, and Bo falls back
// on BIO-1 alone. If Bo is next, Ann falls back on ART-2.
pub const sample_sections: List<Text> = [
  "ART-1,ART,2,Mon 09:00-10:00",
  "ART-2,ART,1,Tue 09:00-10:00",
  "BIO-1,BIO,5,Tue 09:30-10:30",
]

const sample_students: List<Text> = [
  "Ann,Juniors,ART,ART-1 | ART-2",
  "Bo,Juniors,ART BIO,ART-1 BIO-1 | BIO-1",
  "Sam,Seniors,ART,ART-1",
]

// Each of the five commands, on the term in t.
pub const commands: List<Text> = [
  "report t -n 20", "plan t 2 -n 20", "students t -n 20", "lottery t 5", "verify t -n 20",
]

// Runs the scene with the sample term in the folder t.
pub fn with_term(scene: fn()) {
  scenarios.run(
    main.main,
    autostart: false,
    files: [
      ("t/groups.csv", "group\nSeniors\nJuniors\n"),
      ("t/sections.csv", sections_csv(sample_sections, after_meets: "")),
      ("t/students.csv", students_csv(sample_students)),
    ],
    scene,
  )
}

// The groups are G1, G2 and so on.
pub fn write_numbered_groups(count: Size) {
  write_file("t/groups.csv", "group\n" + List.filled_by(count, at => "G{at + 1}\n").join(""))
}

// `after_meets` is the rest of the header.
pub fn write_sections(rows: [Text], after_meets: Str = ",extra") {
  write_file("t/sections.csv", sections_csv(rows, after_meets))
}

pub fn write_students(rows: [Text]) { write_file("t/students.csv", students_csv(rows)) }

fn sections_csv(rows: [Text], after_meets: Str) -> Text {
  "section,course,capacity,meets{after_meets}\n" + rows.join("\n")
}

fn students_csv(rows: [Text]) -> Text { "student,group,required,timetables\n" + rows.join("\n") }

pub fn prints(lines: Str) -> CommandResult { CommandResult { stdout: "{lines}\n" } }
