# Notes

## Open questions
- **Should an indented, commented-out declaration end the one above?** A comment that's indented
  further ends nothing, so the details below `  # bank Birch plays sender` go to an unindented bank
  above it. Today that's accepted with a warning, to keep rule 9. The alternative is to refuse it,
  which would refuse a note that only reads like a declaration too.

## Rules that must always hold
1. Every test can really happen: it begins at the start, follows transitions and ends at a finish.
2. Nothing goes untested unnoticed. Every transition on a path from start to finish that a bank's
   features allow is in one of that bank's tests, and every other is listed with the reason.
3. A bank is never tested on a feature that it lacks.
4. Each message sent in one script is received or deliberately dropped in its counterpart, at the
   same step, and no script waits for a message that nobody sends.
5. Nobody's time is wasted. Each test is a shortest walk through one of its transitions, and covers
   a transition that no other test with the same players does.
6. A duplicate is an exact copy of a message sent earlier in the test, whatever its sender has
   learned since. No other two share an id.
7. The output folder is one whole run's work, and no file of the user's is ever replaced.
8. A new message never quotes one that its sender doesn't know of, when there's one that it does
   know of to quote.
9. Commenting out a bank, a message or a transition never changes another one silently.

## Other rules
- A transition that no bank supports is listed with the reason, and isn't scripted.
- A simulator with every feature plays the other sides, unless the description pairs banks. So what
  a bank is tested on alone doesn't depend on any other bank.
- Each test is as short as it can be, even if that takes more tests. So there may be no test of just
  the plain, successful payment, as in the example.
- Two identical transition lines are two transitions, and give a bank the same test twice.
- A test in which a bank only waits counts as coverage, since it shows that the bank stays silent.
- Transitions that are left out don't change the exit code, and nor does a bank that gets no tests.
- A description is refused if a payment could reach a `resends`, or a sample's `${id of MESSAGE}`,
  before any such message was sent. A dropped message counts as sent.
- Only a description's first mistake is reported.
- The start may be a finish too, if the `start` line comes first.
- Outside comments, a control character other than a tab is refused, and so is a mark that changes
  the direction of text. A tab is a space in the report's tables.
- Two names of one kind can't differ only in case, since some become file names.
- A `pair` line that puts the same banks on the same sides as an earlier one adds no tests.
- Tests are numbered from T001 through the whole run: banks in the order declared, and then the
  pairings. The same description always gives the same files, but an edit may renumber the tests.
- A bank's tests cover the transitions between other sides too. Its script says to wait at those.
- A transition that a longer test takes on its way gets no test of its own.
- White space aside, a sample is saved as .xml if it starts with `<`, as .json if with `{"` or `{}`,
  and otherwise as .txt. It isn't checked against any schema.
- The folder that holds the output folder has to exist, and the output folder can't be a link or
  have a path that ends in `.` or `..`. The refusal says to name a new folder. An empty one is
  replaced by a new one, without its group or access list.
- A run that's killed or interrupted leaves `.partial-tree-of-NAME` beside the output folder, until
  the next run that writes that folder.
