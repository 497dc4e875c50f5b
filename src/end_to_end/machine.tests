// The tests in this folder run the real main on a simulated machine, with a file for each subject.
// These helpers set that machine up, and read it back.
import io
import server/scenarios { read_file, write_file }
import ../main

// Runs a test's commands on a machine that has the description in the file `in`.
pub fn with_tool(description: Str, scene: fn()) {
  scenarios.run(main.main, autostart: false, files: [("in", description)], scene)
}

// Puts a description and the rows of its sheet in the folder r1.
pub fn write_round(issued: Str, rows: Str) {
  write_file("r1/as-issued.txt", issued)
  write_file("r1/results.csv", "test,bank,result,note\n{rows}")
}

// Each file and folder below this one, with each file's text.
pub fn contents_of(folder: Path) -> List<(Text, Text?)> {
  io.walk(folder, _ => true).map(entry => (entry.name, read_file("{folder}/{entry.name}")))
}
