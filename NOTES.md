# Notes

## Open questions
None.

## Rules that must always hold
1. A comment that's reserved for testing never trains the classifier, and nor does a copy of it.
2. The classifier is measured only on comments that are reserved for testing.
3. Undoing a label restores every word count exactly.
4. A guess is always marked as a guess, and never replaces a person's label.
5. A guess below the chosen confidence is withheld, on the screen and in the export.
6. The export has every row once, in order, with a human label, a confident guess or a blank, and never a guess for a comment that the person has answered.
7. A label that the screen has accepted is lost only if the person undoes it, changes it or replaces the saved work.
8. A test comment's words have no say in which other comment is asked about.
9. Undoing a label, a skip or a change leaves no trace in the guesses or in the choice of later questions.
10. Neither the draw nor what counts as a word may change, since a comment's side of the draw isn't saved.
11. The word counts are exactly those of the present labels on comments that aren't reserved, after any changes, undos and restarts.
12. Picking a test comment never gets it scored ahead of its turn, and neither the list nor a picked comment shows a test comment's guess.
13. Searching and looking change no answer.
14. Each topic's total agrees with an export made at that moment, and together with `blank` they add up to the file's rows.
15. Looking at the totals changes no answer and writes no file.
16. The program never changes the file of comments.
17. The export has the file's cells as they were, but for a `'` before text that a spreadsheet could run as a formula, and no such text is left unmarked.

## Other rules
- A word is a run of letters and digits, in any case and without apostrophes (' and ’). An emoji isn't a word. Text that has no spaces, such as Chinese, is learned poorly.
- A hash of a comment's words decides whether it's reserved, so that's the same in every run and every folder. Comments with the same words, in any order, are on the same side.
- Rows with the same text are one comment. It's asked about once, trains once and counts once in the test results, and each of its rows is exported with the same marks.
- A test question shows no guess, so as not to sway the label.
- A question that isn't a test is called "doubtful". It's about the waiting comment with the greatest doubt times its number of useful words, counting 20 at most.
  - Its useful words are its different words that some other comment also has, and that no skipped comment has. Test comments count for neither.
  - Its doubt is 1 minus the probability of its likeliest topic, or 1 where the classifier has no opinion. It's never quite 0.
  - A tie, also at zero, goes to the greater doubt and then by a fixed shuffle, but a comment with no words at all comes last. A billionth less than the greatest is still a tie, to allow for the error in the arithmetic.
- A skipped comment isn't asked about again unless the skip is undone. It's exported blank, and its rows count as blank on the screen. Skipped test comments aren't scored, and if any of them count, the score's line ends with their number, as in `, 5 skipped`.
- When either the test comments or the others run out, the rest are asked about in every turn.
- There's no guess, even at 0%, until two topics have examples, for a comment with no known word, or for a topic with no example.
- Confidence is rounded down, after allowing a ten-billionth of a percent for the error in the arithmetic, so odds of exactly 4 to 1 are 80%. It's at most 99%, so choosing 100% withholds every guess. The choice is saved.
- There are 2 to 32 topics, since each needs a key. A topic that has labels, or that an undo could bring back, can't be dropped or renamed by `--topics`.
- Space around a comment is ignored. An empty comment is never asked about, and is exported blank.
- In a one-column CSV, each blank line after the header is a row with an empty comment. The file's last line break starts no row. With more columns, a blank line isn't a row.
- A CSV's separator is a comma, a semicolon, a tab or a bar. It's the one that gives the header the comments' column, and then the most columns, and the export uses the same one. A row with too many or too few cells is refused.
- A `--column` is saved with the work, and giving it again replaces it. A CSV that lacks the saved column is refused, even if it has only one, with a message that names the column, and nothing changes. A plain list ignores the saved column and keeps it, but is refused with `--column`.
- Labels are saved with their comments' text, so the file can be sorted or added to. If a labeled comment leaves the file, its label is kept and still counts, but isn't exported. Undoing that label asks about the comment there and then. After a further undo, or an answer to another comment, it has no say in the questions and isn't asked about again, as in a new run.
- A key whose change can't be saved is ignored, with a warning. If the disk fails after the file has been replaced, and the old one can't be put back, the warning says that the key may count in the next run. A second run is refused while one has the folder, unless the folder has been replaced since.
- Saved work that differs by a byte from what the run last read or wrote, or is missing or unreadable, counts as changed. Looking and exporting still work then, and go by the answers on the screen.
- `export.csv` changes only when `e` is pressed, and never if it's the same file as the comments or `labels.json`, as through a link, whenever that was made. A run won't start if `export.csv` or `labels.json` is the file of comments.
- A cell that a spreadsheet would run as a formula gets a `'` in front, and so does such text after a comma, semicolon, tab or line break inside a cell. That includes a cell that starts with a tab, a line break or `sep=`. A `'` that's already there never gets another.
- If the file already has a column called `topic`, `source` or `confidence`, the added ones are numbered, as in `topic_2`.
- It exits with 0 after `q`, 130 after Ctrl-C, 2 for a command line that it can't read, and 1 if it can't start for another reason.
- A topic's name is cut short only to fit the screen, and never in an open comment's guess or the list of confusions. In the list of comments, it's cut only to leave 20 columns for the text, and the word "guess" and the confidence stay. A terminal smaller than 80 by 24 may not show every topic.
- If the table is wider than the terminal even with names of five letters, it says that Left and Right move it. They move the counts and their headings a column at a time, while each row's key and name stay put. The names then have up to half of the room. The table always opens at its first column.

### The list
- `/` opens the list with an empty search. From a question or the table it starts at `all` and `any topic`. From the list, or a comment opened from it, it keeps the view and the topic.
- Until Enter or Escape, keys only edit the search, and the list follows each one. Escape empties it. Ctrl-C still quits.
- A comment matches if each word of the search starts one of its words. A search with no words matches everything.
- The list has a line for each comment in the file, and for each answered one that has left it. A line shows the label, `skipped` or the guess. A test comment is marked `test`, and no view or topic goes by its guess.
- `all` is in the file's order, and then has those that left it, in the order that they were first answered. `labeled` and `skipped` have the latest answer or change first. `guessed` has the lowest shown confidence first, with ties in the file's order.
- Another search, view or topic selects the first line. Anything else keeps the selection's position, or takes the last line if that's gone.
- Topic keys, Space and `t` do nothing in the list. Escape returns to the same question, unless an answer has been given, changed or undone since, and then it's chosen afresh.
- A picked comment shows its present answer, or else its guess, and has a question's keys. An answer replaces any earlier one. Repeating the present answer saves nothing, and leaves nothing to undo.
- Only answers to questions advance the question's number, and so decide which turns are tests.
- A test comment that was first answered from the list counts in the score, the table or the skipped only while no test comment in the file that's before it in the fixed order is unanswered. So adding comments to the file can take it out again. One that was answered as a question always counts, with its present answer.
- `u` takes back the latest answer or change. If that was made from the list, its comment opens as picked, and leaving it returns to the list if that was open, and otherwise to the questions. Undoing a question's answer closes the list and asks that question again.

### The totals
- In the table, Tab switches between the confusions and `Rows by topic`. `t` always opens the confusions. Each page starts at its top, and the confusions stay where Left and Right put them. Those two keys do nothing on the totals, and the rest work as on the confusions.
- Each topic has a line, with its rows in the export and their share of all the file's rows, rounded down. The most rows come first, and ties are in the topics' order. The rows with no topic are always the last line, `blank`, even if a topic has that name too.
- The totals include the export's guesses, even those for test comments. To keep rule 4, a line that has any ends with their number, as in `shipping 1,742 (34%)  1,650 of them guessed`.
- A name is cut only to leave room for the numbers and that mark, and never below five columns. On a screen too narrow even for that, the line wraps.
