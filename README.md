# Label the Doubtful Ones

This terminal program gives topics to thousands of customer comments when you only have time to label a few hundred. It shows you one comment at a time, and you press a topic's key. From your labels it learns which words go with which topic, using a naive Bayes classifier, and guesses the rest. In its export, each comment has your label, a guess that's marked as a guess, or a blank.

Four questions in five are about a doubtful comment, which is one that the classifier is unsure of, and whose words other comments have too. The fifth is about a test comment. Those are a random fifth of the comments, which never train the classifier, so they show how often its guesses are right.

## An example

Build the program, and start it on the 52 sample comments. Your work is saved in the folder `tmp/work`, which shouldn't exist yet.

    stet build
    tmp/main sample/comments.csv tmp/work --topics billing,shipping,account,product

The first question is `Please refund the fee that was charged to my card.` Press `1` to label it billing. Then answer the next nine with `3`, `2`, `2`, `1`, `3`, `3`, `3`, `2` and `4`. If you slip, `u` undoes it.

A guess needs 90% confidence at first, and after ten labels none is that sure. Press `-` three times to lower that to 70%. The screen now says:

    Rows to export: 10 human, 10 guessed, 32 blank

Press `t` and then Tab to see how many rows each topic has:

    account  10 (19%)  6 of them guessed
    shipping  6 (11%)  3 of them guessed
    billing   3  (5%)  1 of them guessed
    product   1  (1%)
    blank    32 (61%)

Press `e` to export, and `q` to quit. `tmp/work/export.csv` has every row of the sample, with three more columns. Here are its header and three of its rows:

    ticket,comment,topic,source,confidence
    1001,I was charged twice for the same order.,,,
    1005,Please refund the fee that was charged to my card.,billing,human,
    1011,How do I change the email on my account?,account,guess,76%

Ten labels are too few for good guesses. Each answer was saved as you gave it, so you can carry on where you stopped:

    tmp/main sample/comments.csv tmp/work

## Using it

Your own file has to be UTF-8, and can be a `.csv` with a header or a plain list with a comment on each line. In a CSV, the comments are in the column called `comment`, or the only column, or the one that `--column NAME` gives. Later runs remember the topics, the column and the confidence. To add a topic, give `--topics` again with the whole list.

| Key | What it does |
|-|-|
| `1` to `9`, `0`, then letters | Labels the comment. Beside each topic is how many comments have trained it. |
| Space | Skips the comment, which is then exported blank. |
| `u` | Undoes the last answer or change, as far back as you like, even from an earlier run. |
| `+` and `-` | Raise and lower the confidence that a guess needs. `=` works as `+`. |
| `t` | Shows or hides the table of which topics get confused. |
| Tab | In the table, switches between the confusions and the totals. |
| `/` | Opens the list of comments, and starts a search. |
| `e` | Writes `export.csv` in the folder. |
| Up, Down, Page Up, Page Down | Scroll a long comment or table. |
| Left, Right | Move a wide table's counts sideways. |
| `q` | Quits. |

### Choosing the confidence

Naive Bayes is often surer than it should be, so 90% confidence doesn't promise that 90% are right. Choose the confidence by the line that says how many guesses on the test comments were right. The table counts only the guesses that reach that confidence, so lower it to 0% to see every confusion.

### Reading the totals

The totals are what you'd get by exporting now and counting the topic column. Each copy of a comment counts, and a share is of all the file's rows, rounded down. The topics' shares are best read at 0% confidence, since withheld guesses can change their order. In the example, account leads at 70%, but shipping leads at 0%.

### Finding and mending a comment

Press `/`, type the start of some words, and press Enter. Backspace erases, and Escape empties the search. Each line of the list has a comment's label, `skipped` or its guess. A test comment is marked `test`, and shows no guess.

| Key | What it does in the list |
|-|-|
| Up, Down, Page Up, Page Down | Select a line. |
| Enter | Opens it as `Picked`. A topic's key or Space replaces its answer, and Escape leaves it as it is. |
| Tab | Shows `all`, `labeled` or `skipped` (latest first), or `guessed` (least confident first). |
| Right, Left | Keep one topic's labels and guesses, or any topic's. |
| `/` | Starts a new search, in the same view and topic. |
| Escape | Returns to the questions. |
| `u`, `+`, `-`, `e`, `q` | Work as usual. |

A picked answer trains and is exported like any other, but doesn't count as a question. To keep the score a random sample, a test comment that you first answer from the list is scored only while all those before it in the fixed order have an answer.

## Limits

- The comments are read only at the start, so restart to see a change to the file. An answer goes with its comment's exact text, so an edited comment is a new one, with no answer.
- Lines must end in LF or CR LF. Any file but a `.csv`, even a `.tsv`, is a plain list, and a CSV's first line is always its header.
- A column with exactly the wanted title wins, and failing that, case and surrounding space don't matter. If two columns are equally good, the file is refused, but other titles may repeat.
- Copies don't bring a comment's question sooner, so label a much-repeated one from the list.
- `e` replaces an `export.csv` in the folder, whoever wrote it.
- The export puts a `'` before text that a spreadsheet could run as a formula, such as `@support` or a line that starts with a dash. A `'` that's already in a cell never gets another. Always carry on from the original file, since an export's marked comments would count as new ones.
- If the saved work changes during a run, as when you restore a backup, a key that would save is ignored with a warning to restart, and that work is left alone. The check comes just before each save, so a file that another program puts there in that instant can still be lost.
- A terminal sends Alt with a key as Escape and then that key. So the two count as separate keys, except in a search, where they count as Alt, and Alt-Backspace erases a word. Escape and `[` or `O` also start the code for a key such as an arrow, so they may take in the keys that come straight after them.
- Selecting text with the mouse usually needs Shift.

## What's proved

The compiler proves these rules, for the file as it was when the run started, and for the folder as the program finds it each time that it looks. They all rely on the parts that are only tested, which are listed below, and no proof rules out a crash. `stet prove --list-claims` prints the exact claims.

- **Training.** The word counts are exactly those of your present labels, leaving out the test comments and their copies. A label comes only from its topic's key, and goes to the comment that's picked or being asked about. Outside a search, `u` takes back just the latest answer or change, if that can be saved, and restores every count.
- **Questions.** A question is about a comment with no answer, and they end only when there's none left. At the start and after each answer, every fifth is about a test comment, in a fixed order, until one kind runs out. The others go to the comment with the greatest doubt times useful words, to within a billionth, as NOTES.md defines those.
- **Guesses.** Every guess is the classifier's for that comment, from the current counts, and reaches your confidence. There's none until two topics have examples, for a comment with no known word, or for a topic with no example. A question, a pick and the list have no guess for a test comment.
- **The score.** It counts each labeled test comment once, with its present label, and a picked one only in its turn. The list of confusions agrees with the table.
- **The list.** Each line has its comment's present answer. Searching and looking change no answer.
- **The export and the totals.** Each row goes to the CSV writer once and in order, with your label, a guess that's marked `guess`, or a blank. A comment that you've answered never gets a guess. The totals' counts agree with those rows.
- **Saving.** A key changes the work on the screen only once that's been saved. Work that this program saved opens with the same answers, however the comments have changed, as long as they can be read. A new `--topics` is either refused or keeps every answer. Only a missing `labels.json` is taken for a new start. No code changes a file except to make and lock the folder, save the labels and write the export.
- **The column.** A CSV is read by the column that best matches the given, saved or usual title, unless it has just one column and none was named.

## What's checked as it runs

- An answer is recorded only if its topic exists, and it's picked or its comment has none yet.
- `labels.json` is refused, and left alone, if it can't be read as saved work.
- Each save is refused unless `labels.json` has what this run last read or wrote, or what its last failed save may have left there.
- Each export is refused if it would replace the comments or `labels.json`, and a run won't start if the export or the labels would replace the comments. The check misses a link that's made in the instant before the write, and comments that have been both moved and edited during the run.
- The program can read only what its command line names, and change only the folder.

## What's only tested

- The classifier's arithmetic, which gives each guess and each doubt, is compared with exact fractions, and with a separate naive Bayes on 5,000 comments. The same counts are tested to give the same guesses and questions after an undo or a restart.
- The whole choice of a doubtful question is compared with exact fractions too, including its last ties, and that test comments don't change it.
- Tests cover splitting a text into words, and that the draw reserves about one comment in five, shuffles them, and stays the same from one version to the next.
- They cover reading a CSV and finding its separator, and the export's quoting, `'` marks and column names.
- They cover which comments the list finds, their order and the selection, and when the typing of a search starts and ends.
- They cover all that's drawn on the screen, including the word "Guess", the numbers and the shares. They also cover the event loop, keys that arrive together, and that each key but `u` does its job.
- Simulations check what the disk holds after a kill, a power cut, a full disk or a failure at any step of a save. They also check that each warning about a save is true, and that two runs don't save over each other.
