# Notes

## Open questions
None.

## Rules that must always hold
1. The word counts are exactly those of the present labels on comments that aren't reserved for testing, after any changes, undos and restarts. Undoing a label, a skip or a change leaves no trace in them, in the guesses or in the choice of later questions.
2. A test comment never trains the classifier, and nor does a copy of it. Its words have no say in which other comment is asked about.
3. The classifier is measured only on test comments. Picking one never gets it scored ahead of its turn, and its guess isn't shown in a question, in the list or when it's picked.
4. A guess is always marked as a guess, and is withheld below the chosen confidence, on the screen and in the export. It's never given for a comment that the person has answered.
5. The export has every row once, in order, with a human label, a confident guess or a blank. The file's cells are as they were, but for a `'` before text that a spreadsheet could run as a formula, and no such text is left unmarked.
6. Each topic's total agrees with an export made at that moment, and together with `blank` they add up to the file's rows.
7. A label that the screen has accepted is lost only if the person undoes it, changes it or replaces the saved work.
8. Searching and looking, at the totals or anything else, change no answer and write no file.
9. The program never changes the file of comments.
10. Neither the draw nor what counts as a word may change, since a comment's side of the draw isn't saved.

## Other rules

### The file of comments
- Space around a comment is ignored, and an empty comment is never asked about.
- Rows with the same text are one comment. It's asked about once, trains once and counts once in the test results.
- In a one-column CSV, each blank line after the header is a row with an empty comment. With more columns, a blank line isn't a row. The file's last line break starts no row.
- A CSV's separator is a comma, a semicolon, a tab or a bar. It's the one that gives the header the comments' column, and then the most columns, and the export uses the same one. A row with too many or too few cells is refused.
- A CSV that lacks the saved column is refused, even if it has only one, with a message that names the column. A plain list ignores the saved column and keeps it, but is refused with `--column`.
- The file can be sorted or added to between runs. If a labeled comment leaves it, its label is kept and still counts, but isn't exported. Undoing that label asks about the comment there and then. After a further undo, or an answer to another comment, it has no say in the questions and isn't asked about again.

### Questions and guesses
- A word is a run of letters and digits, in any case and without apostrophes (' and ’). An emoji isn't a word. Text that has no spaces, such as Chinese, is learned poorly.
- A hash of a comment's words, in any order, decides whether it's reserved, so that's the same in every run and every folder.
- A doubtful question is about the waiting comment with the greatest doubt times its number of useful words, counting 20 at most.
  - Its useful words are its different words that some other comment also has, and that no skipped comment has. Test comments count for neither.
  - Its doubt is 1 minus the probability of its likeliest topic, or 1 where the classifier has no opinion. It's never quite 0.
  - A tie, also at zero, goes to the greater doubt and then by a fixed shuffle, but a comment with no words at all comes last. A billionth less than the greatest is still a tie, to allow for the error in the arithmetic.
- Skipped test comments aren't scored, and if any of them count, the score's line ends with their number, as in `, 5 skipped`.
- A test comment that was answered as a question always counts, with its present answer. One that was first answered from the list can stop counting when comments are added to the file.
- A skipped comment's rows count as blank on the screen.
- The confidence can be 0, 50, 60, 70, 80, 85, 90, 95, 98, 99 or 100%.
- A guess's confidence is rounded down, after allowing a ten-billionth of a percent for the error in the arithmetic, so odds of exactly 4 to 1 are 80%. It's at most 99%, so choosing 100% withholds every guess.
- There are 2 to 32 topics, since each needs a key. A topic that has labels, or that an undo could bring back, can't be dropped or renamed by `--topics`.

### Saving and exporting
- A key whose change can't be saved is ignored, with a warning. If the disk fails after the file has been replaced, and the old one can't be put back, the warning says that the key may count in the next run.
- A second run is refused while one has the folder, unless the folder has been replaced since.
- Saved work that differs by a byte from what the run last read or wrote, or is missing or unreadable, counts as changed. Looking and exporting still work then, and go by the answers on the screen.
- The export's `'` also goes before a formula that follows a comma, semicolon, tab or line break inside a cell, and before a cell that starts with a tab, a line break or `sep=`.
- If the file already has a column called `topic`, `source` or `confidence`, the added ones are numbered, as in `topic_2`.
- It exits with 0 after `q`, 130 after Ctrl-C, 2 for a command line that it can't read, and 1 if it can't start for another reason.

### The list
- From a question or the table, `/` starts at `all` and `any topic`. From a comment that was opened from the list, it keeps the view and the topic.
- Until Enter or Escape, keys only edit the search, and the list follows each one. Ctrl-C still quits.
- A comment matches if each word of the search starts one of its words. A search with no words matches everything.
- `all` has the file's comments in order, and then the answered ones that have left it, in the order that they were first answered. Ties in `guessed` are in the file's order. No view or topic goes by a test comment's guess.
- Another search, view or topic selects the first line. Anything else keeps the selection's position, or takes the last line if that's gone.
- Topic keys, Space and `t` do nothing in the list. Escape returns to the same question, unless an answer has been given, changed or undone since, and then it's chosen afresh.
- A picked comment shows its present answer, or else its guess, and has a question's keys. Repeating the present answer closes it, and leaves nothing to undo.
- Undoing an answer that was given from the list opens its comment as picked, and leaving that returns to the list if it was open, and otherwise to the questions. Undoing a question's answer closes the list and asks that question again.

### The table
- `t` always opens the confusions, at their first column. `t` or Escape returns to the question or the picked comment, and an undo closes the table too.
- Each page starts at its top, and the confusions stay where Left and Right put them. Those two keys do nothing on the totals.
- If the confusions are wider than the terminal even with names of five letters, the table says that Left and Right move it. They move the counts and their headings a column at a time, while each row's key and name stay put. The names then have up to half of the room.
- In the totals, the most rows come first, and ties are in the topics' order. The rows with no topic are always the last line, `blank`, even if a topic has that name too.
- The totals include the export's guesses for test comments.

### Long names
- A topic's name is cut short only to fit the screen, and never in an open comment's guess or the list of confusions. A terminal smaller than 80 by 24 may not show every topic.
- In the list of comments, a name is cut only to leave 20 columns for the text, and the word "guess" and the confidence stay.
- In the totals, it's cut only to leave room for the numbers and the count of guesses, and never below five columns. On a screen too narrow even for that, the line wraps.
