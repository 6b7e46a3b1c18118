# Label the Doubtful Ones

A full-screen terminal program for giving topics to thousands of comments by labeling a few hundred. It shows one comment, takes a topic's key and updates a naive Bayes classifier. Four questions in five are about a doubtful comment: one that the classifier is unsure of, and whose words other comments have too. The fifth is drawn at random from a fifth of the comments that's reserved for testing.

## Running it

    stet build
    tmp/main sample/comments.csv tmp/work --topics billing,shipping,account,product

The first file is UTF-8, and is either a `.csv` with a header or has a comment on each line. In a CSV the comments are in the column called `comment`, or the only column, or the one that `--column NAME` gives. A title that's exactly that wins, and failing that, case and surrounding space don't matter. If two columns are equally good, the file is refused, but other titles may repeat.

Each answer is saved in the folder at once. To carry on later, leave out the topics, or list them again to add one. `--column` is remembered too, until you give another:

    tmp/main sample/comments.csv tmp/work

If the saved work changes during a run, as when you restore a backup, a key that would save is ignored with a warning to restart, and that work is left alone. The check comes just before each save, so a file that another program puts there in that instant can still be lost.

| Key | What it does |
|-|-|
| `1` to `9`, `0`, then letters | Labels the comment. Beside each topic is how many comments have trained it |
| Space | Skips the comment, which is then exported blank |
| `/` | Opens the list of comments, and starts a search |
| `u` | Undoes the last answer or change, as far back as you like, even from an earlier run |
| `t` | Shows or hides the table of which topics get confused |
| Tab | In the table, switches between the confusions and how many rows each topic has |
| `+` and `-` | Raise and lower the confidence that a guess needs, which starts at 90% |
| `e` | Writes `export.csv` in the folder |
| Up, Down, Page Up, Page Down | Scroll a long comment or table |
| Left, Right | Move a wide table's counts sideways |
| `q` | Quits |

Escape and a key that arrive together do what they do slowly. A terminal sends Alt with a key the same way, so that usually counts as Escape and then the key. While you type a search, it's the other way round: the two are read as Alt, so Alt-Backspace erases a word. Escape and `[` or `O` also start the code for a key such as an arrow, so they may take in the keys that come straight after them.

### Finding and mending a comment

Press `/`, type the start of some words, and press Enter. Backspace erases, and Escape empties the search. Each line of the list has a comment's label, `skipped` or its guess. A test comment is marked `test`, and shows no guess.

| Key | What it does in the list |
|-|-|
| Up, Down, Page Up, Page Down | Select a line |
| Enter | Opens it as `Picked`. A topic's key or Space replaces its answer, and Escape leaves it as it is |
| Tab | Shows `all`, `labeled` or `skipped` (latest first), or `guessed` (least confident first) |
| Right, Left | Keep one topic's labels and guesses, or any topic's |
| `/` | Starts a new search, in the same view and topic |
| Escape | Returns to the questions |
| `u`, `+`, `-`, `e`, `q` | Work as usual |

A picked answer trains and is exported like any other, but doesn't advance the question's number. To keep the score a random sample, a test comment that you first answer from the list is scored only while all those before it in the fixed order have an answer.

### Rows by topic

Press `t` and then Tab to see what you'd get by exporting now and counting the topic column:

    shipping 1,742 (34%)  1,650 of them guessed
    billing  1,208 (24%)  1,130 of them guessed
    account      3  (0%)
    blank    2,047 (40%)

Each copy of a comment counts. A share is of all the file's rows, and is rounded down. The totals include the guesses that reach your confidence, so `+` and `-` change them.

### The export

The export repeats every row and adds three columns:

    ticket,comment,topic,source,confidence
    1001,I was charged twice for the same order.,billing,human,
    1002,My parcel is a week late and the tracking hasn't moved.,shipping,guess,96%
    1036,"Thanks, all sorted now!",,,

A `'` is put before text that a spreadsheet could run as a formula, such as `@support` or a line that starts with a dash. A `'` that's already in a cell never gets another. Always carry on from the original file, and not from an export, where the marked ones would count as new comments.

Naive Bayes is often surer than it should be, so 90% confidence doesn't promise that 90% are right. Choose the confidence by the line that says how many guesses on the test comments were right. The table counts only the guesses that reach that confidence, so lower it to 0% to see every confusion.

### Limits

- The comments are read only at the start, so restart to see a change to the file.
- Lines must end in LF or CR LF. Any file but a `.csv`, even a `.tsv`, is a plain list, and a CSV's first line is always its header.
- `e` replaces an `export.csv` in the folder, whoever wrote it.
- Copies don't bring a comment's question sooner, so label a much-repeated one from the list.
- Selecting text with the mouse usually needs Shift.

## What's proved
These limits apply to all of the rules below:
- They're about the file as it was when the run started, and about the folder as the program finds it each time that it looks.
- Splitting a text into words is only tested. So is the classifier's arithmetic, which gives each guess its topic and confidence, and each comment its doubt.
- Drawing the screen is only tested. So is that each key does its job, except for `u`.
- No proof rules out a crash.

A test comment is one that's reserved for testing. `stet prove --list-claims` prints the claims themselves.

**Training and undo**
- The word counts are exactly those of your present labels on comments that aren't test comments, after any changes, undos and restarts. So a test comment never trains the classifier.
- Comments with the same words, in any order, are either all test comments or all not, so a copy doesn't train it either.
- An answer goes to the comment that's picked, or else the one that's being asked about. A label comes only from its topic's key, and never in the table or the list. Repeating the present answer records nothing.
- Unless you're typing a search, `u` takes back the latest answer or change and no other, as long as that can be saved. It restores any earlier answer and every word count exactly. It opens that comment again, as picked or as a question, whichever it was.

**Questions**
- A question is always about a comment that has no answer, and the questions end only when every comment in the file has one.
- At the start and after each answer, every fifth question is about a test comment and the others are about doubtful ones, until one kind runs out. Picks and changes don't count as questions. Test comments come in a fixed order that the classifier has no say in. Shuffling them is only tested.
- Of the waiting comments that aren't test comments, a doubtful question is about the one that's worth most, to within a billionth. A comment's worth is its doubt times its number of useful words, counting 20 at most. NOTES.md defines both. A tie goes to the one that the classifier is less sure of, and the order of any further tie is only tested.
- A doubtful question is never spent on a comment with no useful word while one that has some is waiting.
- Which words are useful doesn't depend on a test comment's words or its answer, or on an answer that's been undone.

**Guesses and the test**
- Every guess, in a question, a picked comment, the list, the test results or the export, is the classifier's for that comment's words, from the current word counts, and reaches the confidence that's chosen now. A test comment has no guess in a question, when it's picked or in the list.
- There's no guess until two topics have examples, for a comment with no known word, or for a topic with no example. No guess is 100% confident.
- A test comment counts if you answered it as a question. If you only answered it from the list, it counts while all the file's test comments that come before it in the fixed order have an answer.
- The test results have just the comments that count and have a label. Each is there once, with its present label. Those that you skipped are counted beside them.
- The list of confusions agrees with the table, and adds up to the wrong guesses.

**The list**
- Each line has its comment's present answer, and the list is never out of date. Which comments it has, and their order, are only tested.
- Searching and looking change no answer. While you type a search, no key answers, undoes, changes the confidence or exports. When the typing starts and ends is only tested.

**The export**
- It has each row once and in order, with the row's own cells. Then comes your label for that row's text, marked `human`. Failing that, it's the classifier's guess, marked `guess`, with that topic's name and that confidence. It's blank if you skipped the comment, and otherwise only if the guess is withheld or the comment is empty. So a comment that you've answered never gets a guess.
- Those rows are what the CSV writer is given, and its text is what `e` saves, except that the cells' own `'` pass through it in a code. That code, reading the CSV into rows, and the writer's quoting and `'` marks are only tested.

**The totals**
- There's a total for each topic, with the most rows first and ties in the topics' order, and then one for the blank rows. They add up to the file's rows.
- Each is the number of rows that an export made at that moment would give that topic's name, or leave blank. Its number of guesses is how many of those would be marked `guess`. The shares are only tested.
- `t`, Tab and Escape change no answer and write no file, and a topic's key or Space gives no answer while the totals are open. `u` still undoes there.

**Saving**
- A key changes the work on the screen only once the changed work has been saved, as JSON that has every answer and change in order, which of them were picked, the topics, the column and the confidence. That a finished save survives a power cut is only tested.
- Work that this program saved is never refused as damaged, and opens with the same answers, topics and confidence, however the file of comments has changed, as long as that can be read. An answer goes with its comment's exact text, so a comment that's been edited is a new one, with no answer.
- With a new `--topics`, the saved work is either refused or keeps every answer, even one that's been replaced, on the same comment and topic.
- The CSV reader is given the `--column` of this run, or else the saved one, and that's the one that's saved. Nothing is saved if the reader refuses the file.
- Unless a CSV has one column and none was named, the column that's read has exactly the wanted title, or if none has, one that differs only in case, surrounding space or how an accent is typed. No other column matches as well, and a header with such a column isn't refused for its titles. Finding the separator is only tested.
- Only a missing `labels.json` is taken for a new start. No code changes a file except to make and lock the folder, save the labels and write the export.

## What's checked as it runs
- An answer is recorded only if its topic exists, and it's picked or its comment has none yet.
- `labels.json` is refused, and left alone, if it can't be read as saved work.
- Each save is refused unless `labels.json` has what this run last read or wrote, or what its last failed save may have left there.
- Each export is refused if it would replace the comments or `labels.json`, and a run won't start if the export or the labels would replace the comments. The check misses a link that's made in the instant before the write, and comments that have been both moved and edited during the run.
- The program can read only what its command line names, and change only the folder.

## What's only tested
- The classifier's arithmetic, against exact fractions on small counts. A script also labels 300 of 5,000 comments in the built program, and compares the export with a separate naive Bayes.
- The whole choice of a doubtful question, against exact fractions, and that test comments don't change it. A script also mixes 300 order numbers into 4,700 comments, and counts the questions that they take.
- That the draw reserves about one comment in five, and that the same counts give the same guesses and later questions after an undo or a restart.
- That neither the draw nor what counts as a word changes from one version to the next.
- Which comments a search, a view and a topic find, their order, and where the selection goes. A script also times typing and moving among 5,000 comments.
- Splitting words, reading the CSV, quoting the export and naming its added columns.
- Drawing the screen, including the word "Guess" before a guess and the numbers in the table and the lines below it, the totals' lines and shares, and moving a wide table. Also the event loop, keys that arrive together, and that each key but `u` does its job.
- What the disk holds after a kill, a power cut, a full disk or a failure at any step of a save, that the warning about a failed or refused save is true, and that two runs don't save over each other, even if the folder has been replaced.
