# Reviews

## 2027-01-07, of b1ce217

### What I tried
All of it was in the built program, on a terminal.
- 3,840 random answers, picks, undos and changes of confidence, in 128 runs that were each killed, with the file and the topics' order changed between runs. The questions, the score, the totals, the export and the saved answers agreed with a separate model in exact fractions. Exact ties between two topics weren't compared.
- Byte-order marks, each kind of line ending, UTF-16, stray quotes, a CSV cut short, control characters, wide letters, and topics called `blank`, `-1` and `=x`.
- A `labels.json` that's cut short, empty or another program's. Two runs at once, links, an export as the input, and a file or a folder replaced during a run.
- Scrolling on each screen, 32 long topics, screens from 1 by 1 to 300 by 80, a paste, function keys and Ctrl-Z.
- With 32 topics: 200,000 comments, 5,000 of 500 words each, 4,990 answers, and a 2 MB comment. No key took a second, and no start took three.

### Bugs
The first two need someone to change the folder while a run is open. I found no wrong guess, score or total.

**1. If the folder is replaced during a run, two runs share it and labels are lost.**
- Input: run `tmp/main sample/comments.csv w --topics shipping,billing,account`, press `1`, and leave it open. In another terminal, replace the folder with a copy, as restoring a backup does: `mv w old; cp -r old w`. Run `tmp/main sample/comments.csv w` there, press `2` four times and quit. `w/labels.json` has five answers. Now press `3` in the first run.
- Right answer: the second run is refused, or the first refuses the key with a warning. NOTES.md says that only one run can use a folder at a time, and that an accepted label is never lost (rule 7).
- What it did: both runs accepted their keys, with no warning. `w/labels.json` was left with two answers, and the second run's four were gone.

**2. `e` writes over the comments through a link that's made during the run.**
- Input: `w/c.txt` has the lines `parcel is late` and `card charged twice`. Run `tmp/main w/c.txt w --topics shipping,billing`, and press `1`. In another terminal, run `ln -s c.txt w/export.csv`. Press `e`.
- Right answer: the export is refused. NOTES.md says that `export.csv` never changes "if it's the same file as the comments or `labels.json`, as through a link".
- What it did: it said `Exported to w/export.csv`, and replaced `w/c.txt` with the export. The next run asked about `comment,topic,source,confidence`, and the label no longer matched a row. A link to comments outside the folder is refused.

**3. A plain list whose lines end in CR alone is read as one comment.**
- Input: `printf 'parcel is late\rcard charged twice\rlate fee\r' > c.txt`, as a spreadsheet's Macintosh text format saves it. Run it with any topics, and press `1` and `e`.
- Right answer: three comments, since the file has one on each line, or a refusal. A `.csv` with these endings is refused, with a clear message.
- What it did: it drew the three on separate lines as one question, with no warning. It exported one row, with one label for all three.

### For the owner to decide
Each of these looks deliberate, or is a gap that the notes name, but could hurt a user.
- **Should a run notice that the file has changed?** It's read once. I deleted both `parcel is late` lines of three during a run, and the totals still said `shipping 2 (66%)`, as did a new export. A weekly report from a run that's been left open would be out of date, with no warning.
- **Should an edited comment keep its label?** Even saving a CSV with LF for CR LF inside a cell makes it a new comment. The run says that it kept an answer, and the row has no label. After I labeled it again, a file of one test comment had two test results (`2 withheld`).
- **Should it warn when the input is an export?** `@support parcel is late` came back as `'@support parcel is late`, lost its label, and was next exported with two `'` marks. README.md does warn of this.
- **Should a one-column CSV allow commas without quotes?** A spreadsheet that's set to semicolons saves them so. `comment` and then `late, again` is refused with "line 2 doesn't have a cell for each column", and no option gives the separator.
- **Does Chinese or Turkish matter?** With `信用卡被扣了两次` labeled, the same text with one more character had no guess even at 0%, and a search for `迟到` didn't find `包裹迟到了`. A search for `iade` didn't find `İade`, though NOTES.md says that case doesn't matter. Rule 10 forbids changing what a word is.
- **Should long names be cut so that they still differ?** At 80 by 24, 32 topics that start with `Customer service` all read `Customer serv…` beside their keys.
