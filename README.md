# Label the Doubtful Ones

A full-screen terminal program for giving topics to thousands of comments by labeling a few hundred. It shows one comment, takes a topic's key and updates a naive Bayes classifier. Four questions in five are about the comment that the classifier is least sure of. The fifth is drawn at random from a fifth of the comments that's reserved for testing.

## Running it

    stet build
    tmp/main sample/comments.csv tmp/work --topics billing,shipping,account,product

The first file is UTF-8, and is either a `.csv` with a header or has a comment on each line. In a CSV the comments are in the column called `comment`, or the only column, or the one that `--column NAME` gives.

Each answer is saved in the folder at once. To carry on later, leave out the topics, or list them again to add one:

    tmp/main sample/comments.csv tmp/work

| Key | What it does |
|-|-|
| `1` to `9`, `0`, then letters | Labels the comment. Beside each topic is how many comments have trained it |
| Space | Skips the comment |
| `u` | Undoes the last answer, as far back as you like, even from an earlier run |
| `t` | Shows or hides the table of which topics get confused |
| `+` and `-` | Raise and lower the confidence that a guess needs, which starts at 90% |
| `e` | Writes `export.csv` in the folder |
| Arrows, Page Up, Page Down | Scroll a long comment or table |
| `q` | Quits |

The export repeats every row and adds three columns:

    ticket,comment,topic,source,confidence
    1001,I was charged twice for the same order.,billing,human,
    1002,My parcel is a week late and the tracking hasn't moved.,shipping,guess,96%
    1036,"Thanks, all sorted now!",,,

Naive Bayes is often surer than it should be, so 90% confidence doesn't promise that 90% are right. Choose the confidence by the line that says how many guesses on the test comments were right. The table counts only the guesses that reach that confidence, so lower it to 0% to see every confusion.

## What's proved
- The word counts are exactly those of the labeled comments that aren't reserved for testing. So a reserved comment never trains the classifier.
- Undo takes back the latest answer and no other, and restores every word count exactly.
- The test results cover the reserved comments that you've labeled and no others, with the labels that you gave.
- The guess that's chosen for a question or for the export reaches the chosen confidence, and none is chosen for a test question.
- A comment is marked `human` just when you labeled it, and a guess is marked `guess`. A comment is left blank only if the classifier withholds its guess.

## What's only tested
- The classifier's arithmetic and the order of the questions. A script labels 300 of 5,000 comments in the built program, and compares the export with a separate naive Bayes in exact fractions.
- Which comments are reserved, and that comments with the same words are on the same side.
- Splitting words, reading the file, matching its rows to comments, writing the CSV, adding up the table and drawing the screen.
- Saving and carrying on, including a kill, a power cut, a full disk and two runs at once.
