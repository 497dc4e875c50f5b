# Reviews

## 2027-01-08, after `--remaining`

**No bug found.** The gaps below could hurt a user, and are for the owner to decide.

### What was tried, on the built program
- The 24 given cases, by exit code, output and error. The example gives "1 of 46", as in the ticket.
- About 7,000 random descriptions, 4,200 of them with tests, against a model written for this review.
  They had up to four sides, with pairings, needs, drops and duplicates. Each got results, perhaps
  an edit, and a second round with and without `--remaining`. Coverage, shortness, each script's
  steps, carried results, the files and the count all agreed. The model didn't judge quoted ids.
- Odd names, comments, line endings and samples. Sheets that were cut short, doubled or oddly
  quoted, and 3,000 odd notes carried through three rounds. Two notes, with a `'` and then a
  no-break space in front, lost those characters and a tab or `'` after them.
- Options in any order, a description from a pipe, folders reached by links and `..`, one round
  inside another, three runs at once, a killed run, a failed write, and a file put into the output
  folder during a run. No folder was mixed or partial, and no file was lost.
- 500 banks, 1,600 pairings, 10,000 transitions among 100 states, and a sample of 100,000 lines.
  Each took under 5 s to write.

### For the owner to decide, worst first
1. **A sheet beside the wrong as-issued.txt can certify banks that ran nothing.** Pass all of the
   example, change `125.00` to `999.00`, and write round2: 0 of 5 are certified. Copy round1's
   results.csv over round2's, as when a bank sends back an old sheet: 5 of 5 are, with no warning.
   Editing as-issued.txt does the same. README.md warns of both. Should a sheet say which round it's
   for? NOTES.md names a like risk, not tried, from a later version that plans tests differently.
2. **An indented comment with extra words still passes its details up silently.** In the example,
   put `  # LEFT: bank Dale plays receiver` and `  supports recall` below Cedar. Cedar gets recall
   tests, with no warning. `# # bank ...` does the same, and `  # message y (retired)` adds y's sample
   to the message above. README.md promises a warning only if the comment reads like a declaration,
   but rule 9 of NOTES.md says "never". Should the rule or the warning change?
3. **`--remaining` sends a passed script to a bank whose partner hasn't passed.** In the example,
   fail only Birch's T034. The report lists one script and says `2 of 45`, and Alder, who is
   certified, gets a folder with nothing to say why. The ticket leaves that script out, but Birch
   can't run the test alone. This is the open question in NOTES.md.
4. **A new check on the simulator's side leaves every pass standing.** In the example, add
   `check switch: the transfer is signed` below the first transition. All stay certified, and
   `--remaining` writes `0 of 45`, so nobody ever makes that check of a bank's message. Only a bank's
   own script is compared, as README.md says.
5. **Two ditto marks in a hand-edited sheet hide a row.** With `T001,A as a,pass,"` and then
   `T002,A as a,fail,"`, the second row becomes the first one's note, and T002 is `not run` rather
   than `failed`, with no warning. It's valid CSV, and a spreadsheet wouldn't save it that way.
6. **Swapping two transition lines can cost every pass.** With two transitions from `s` to `t` and
   two from `t` to `e`, swap the last two. The walks are paired differently, so a certified bank has
   to run both tests again. The passes are listed as no longer counted. Reordering the example's
   `sides` line also leaves 0 of 5 certified.
7. **Scripts that are the same share one result and note.** If T001 failed and its twin T002 wasn't
   run, both are carried as failed, and T002's own note is replaced. Entering `pass` for T001 alone
   then still shows T001 as failed, with the old note, and nothing names the twin.
8. **A bank can be certified by only waiting.** If `s -> e: b does x` is the only transition, a bank
   that plays `a` is certified by a script whose one step is WAIT. NOTES.md has this as a rule.

## 2027-01-08, a second review of the same code

**No bug found.** This looked where the review above didn't. Its eight gaps still stand.

### What was tried, on the built program
- Quoted ids, on 6,000 random descriptions with drops and duplicates, against a model written from
  README.md. The 1,500 refusals agreed, and so did each sample in each folder. Of 20,000 quotes,
  1,900 weren't of the latest message, and in 1,100 the sender knew of none.
- 100 chains of six rounds, with the example edited and edits undone between them, and results
  entered only for what `--remaining` sent. Every carried result and note agreed with a model, and
  so did the numbers certified and no longer counted.
- 32,000 random graphs. No test was longer than the one transition that it alone covers needs.
- Folder names that are long, not UTF-8 or full of punctuation, `r1` beside `r10`, each way to spell
  an option, and a description that's a link out of the folder of results. A user's own folder, file
  or link named `.partial-tree-of-NAME` was never harmed. A full or closed output exits with 3.
- Sheets with a byte-order mark before a quote, lone carriage returns or extra columns, and notes of
  several megabytes. Each was read rightly or refused.
- 5,000 kinds of message that are each resent, 5,000 features, 300 sides, and a duplicate at each of
  300 steps, each under 5 s. The example with 1,500 more banks wrote 288,000 files in 7 s. After an
  interrupted run, the next cleared them in 14 s, as `rm` did, though once it took 68 s.

### For the owner to decide, worst first
1. **A slip in the description can certify a bank that failed, and `--results` doesn't say what's
   now untested.** In the example, pass everything but T002, Alder's recall. Mistype
   `return-sent -> returned` as `return-sent -> return-sent`. The report says `5 of 5 certified`.
   It lists the fail as no longer counted, as after any edit, but not that two transitions are now
   in no script. A new transition that leads to no finish gets no mention at all. They're listed
   only in coverage.txt, or by a run without `--results`. Should the standings show "In no script"?
2. **A retried payment is never tested through to settlement in the example.** Every test that
   takes `unsent -> submitted` ends in `rejected`, as T008 does. So no bank is checked for debiting
   the payer exactly once after a retry. Every transition is covered, as SPEC.md asks, and NOTES.md
   prefers short tests. Should an engineer be able to ask for a particular walk?
3. **Of two `--results`, the first is ignored with no warning.** With a fail in `late` and passes
   in `round1`, `--results late --results round1` says `5 of 5 certified`. Someone with two sheets
   could expect both to count. Should a repeated option be refused?
4. **A `#` after a `check` or a `does` isn't a comment, and goes to the banks.** Add
   `# Birch got this wrong` to the end of the check that the payer is debited exactly once. Alder's
   script has those words, and both senders stop being certified. README.md has only whole lines as
   comments, but nothing warns of this.
5. **A lone carriage return or U+2028 in a comment hides the line after it,** though some editors
   show two lines. Put `  # only if licensed` above `  needs recall`, with just a carriage return
   between them. Birch and Cedar get recall tests, with no warning. Outside a comment it's refused.
6. **A note with no result isn't carried or listed when its script changes.** Give T001 just the
   note `booked for Monday`, and change `125.00`. The note is only in the old folder. Rule 11 of
   NOTES.md covers just passes and fails.
7. **`--out "$PWD"` in an empty folder succeeds, but `ls` there shows nothing.** The folder was
   replaced, so the shell has to enter it again. `--out .` is refused.
