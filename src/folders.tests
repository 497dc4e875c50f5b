// Helpers that write a round's folder in memory, and read it back.
import ./bundle
import ./parse { parse }
import ./plan
import ./remaining { ToPass }
import ./sheet { Row }

// Each file's text, by its path in the folder.
pub type Files = Map<Text, Text>

pub fn is_script(path: Str) -> Bool { path.contains("/T") and not path.contains("/messages/") }

// The folder that's written, with a blank sheet unless it's given the rows. This also checks that
// no path is written twice, and that the count which --remaining prints is right.
pub fn files_for(description: Str, rows: List<Row>? = none, to_pass: ToPass? = none) -> Files {
  scheme = parse(description)
  suites = plan.plan(scheme)
  on_sheet = rows else sheet.blank(scheme, suites)
  var files: Files = Map()
  count = bundle.each_file(description, scheme, suites, on_sheet, to_pass, (path, text) => {
    expect not files.has(path)
    files[path] = text
  })

  expect count == files.count((path, _) => path.starts_with("banks/") and is_script(path))
  files
}
