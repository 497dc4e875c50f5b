# Notes

## Open questions
None.

## Rules that must always hold
Comments in the tests cite these by number.

1. Every test can really happen: it begins at the start, follows transitions and ends at a finish.
2. Nothing goes untested unnoticed. Every transition on a path from start to finish that a bank's
   features allow is in one of that bank's tests, and every other is listed with the reason. Every
   report lists each transition that's in no script at all.
3. A bank is never tested on a feature that it lacks.
4. Each message sent in one script is received or deliberately dropped in its counterpart, at the
   same step, and no script waits for a message that nobody sends.
5. Nobody's time is wasted. Each test is a shortest walk through one of its transitions, and covers
   a transition that no other test with the same players does.
6. A duplicate is an exact copy of a message sent earlier in the test, whatever its sender has
   learned since. No other two share an id.
7. A new message never quotes one that its sender doesn't know of, when there's one that it does
   know of to quote.
8. Commenting out a bank, a message or a transition never changes another one silently. The limit
   is a comment that's indented further than the declaration above. It ends nothing, and the next
   line of detail gets a warning only if the comment reads like a bank, a message or a transition.
9. The output folder is one whole run's work. No file of the user's is ever replaced, and the
   folder of results is left untouched.
10. A bank is certified on a side only if it has scripts there, and has passed every one as it now
    reads.
11. No pass or fail vanishes silently: its script is still in the description, or it's listed as no
    longer counted. Carrying results to a new folder changes no standing.
12. No result counts from a sheet whose code isn't that of the as-issued.txt beside it, and every
    sheet that the program writes is accepted in its own folder.
13. `--remaining` leaves out no script that a bank has still to pass, nor a partner's that does more
    than wait. Each file that it writes is, byte for byte, what it would be without the option.

## Other rules

### Descriptions
- A description is refused if a payment could reach a `resends`, or a sample's `${id of MESSAGE}`,
  before any such message was sent. A dropped message counts as sent.
- Only the first mistake is reported, of the description, then as-issued.txt, then the sheet.
- The start may be a finish too, if the `start` line comes first.
- Two names of one kind can't differ only in case, since some become file names.
- Outside comments, a control character other than a tab is refused, and so is a mark that changes
  the direction of text. A tab is a space in the report's tables.
- `#` is a word of its own between any white space, even no-break spaces. A comma doesn't set it
  apart, so `#,##0.00` gets no warning.

### Tests
- The simulator has every feature, so what a bank is tested on alone depends on no other bank.
- Two identical transition lines are two transitions, and give a bank the same test twice. But a
  `pair` line that puts the same banks on the same sides as an earlier one adds no tests.
- A bank's script says to wait at each transition between other sides. Those count as covered, even
  in a test where the bank only waits, since that shows that it stays silent.
- Tests are numbered from T001 through the whole run: banks in the order declared, and then the
  pairings. The same description always gives the same files, but an edit may renumber the tests.
- White space aside, a sample is saved as .xml if it starts with `<`, as .json if with `{"` or `{}`,
  and otherwise as .txt. It isn't checked against any schema.

### Folders
- The folder that holds the output folder has to exist, and the output folder can't be a link or
  have a path that ends in `.` or `..`. The refusal says to name a new folder. An empty one is
  replaced by a new one, without its group or access list.
- A run that's killed or interrupted leaves `.partial-tree-of-NAME` beside the output folder, until
  the next run that writes that folder.
- The next round's folder can't be inside the folder of results, by rule 9, so `--results .` needs
  an `--out` such as `../next`. The refusal exits with 3.
- `--remaining` without both `--results` and `--out` is refused before any file is read.

### Sheets
- A sheet's rows are matched to scripts by planning as-issued.txt again. So a version of the program
  that chose or numbered tests differently would misread the sheets that are already out.
- Of several scripts that are the same, "the first" goes by test number, not by the sheet's rows.
- A test's number that's typed into a sample or a check is ordinary text when scripts are compared.
- A sheet's header, code, tests and banks have to be in the letter case that was issued. Any white
  space around a cell is ignored, and a row whose cells are all empty is blank.
- A refused sheet isn't told the right code, since typing that in would make any sheet count.
- A quotation mark within an unquoted cell is part of it. One that's never closed, or text after a
  closing one, is a mistake, since it could swallow the rows below.
- A sheet that isn't UTF-8 can't be read, and nor can either of the two files if it's a link that
  leads out of its folder.
- A note that a spreadsheet would run as a formula is written with a `'`, as in coverage.csv, and
  such a mark is dropped when a sheet is read.
- In a note, a mark that changes the direction of text prints as a space, like a control character.
