# Reviews

The bugs in these two reviews have been fixed, except for lines that end in CR alone. The owner has settled that and the questions: the behavior stays, and README.md gives the limits.

## 2027-01-07, of b1ce217

### What I tried
All of it was in the built program, on a terminal.
- 3,840 random answers, picks, undos and changes of confidence, in 128 runs that were each killed, with the file and the topics' order changed between runs. The questions, the score, the totals, the export and the saved answers agreed with a separate model in exact fractions. Exact ties between two topics weren't compared.
- Byte-order marks, each kind of line ending, UTF-16, stray quotes, a CSV cut short, control characters, wide letters, and topics called `blank`, `-1` and `=x`.
- A `labels.json` that's cut short, empty or another program's. Two runs at once, links, an export as the input, and a file or a folder replaced during a run.
- Scrolling on each screen, 32 long topics, screens from 1 by 1 to 300 by 80, a paste, function keys and Ctrl-Z.
- With 32 topics: 200,000 comments, 5,000 of 500 words each, 4,990 answers, and a 2 MB comment. No key took a second, and no start took three.

### Bugs
The first two need someone to change the folder while a run is open. I found no wrong guess, score or total.

**1. If the folder is replaced during a run, two runs share it and labels are lost.**
- Input: run `tmp/main sample/comments.csv w --topics shipping,billing,account`, press `1`, and leave it open. In another terminal, replace the folder with a copy, as restoring a backup does: `mv w old; cp -r old w`. Run `tmp/main sample/comments.csv w` there, press `2` four times and quit. `w/labels.json` has five answers. Now press `3` in the first run.
- Right answer: the second run is refused, or the first refuses the key with a warning. NOTES.md says that only one run can use a folder at a time, and that an accepted label is never lost (rule 7).
- What it did: both runs accepted their keys, with no warning. `w/labels.json` was left with two answers, and the second run's four were gone.

**2. `e` writes over the comments through a link that's made during the run.**
- Input: `w/c.txt` has the lines `parcel is late` and `card charged twice`. Run `tmp/main w/c.txt w --topics shipping,billing`, and press `1`. In another terminal, run `ln -s c.txt w/export.csv`. Press `e`.
- Right answer: the export is refused. NOTES.md says that `export.csv` never changes "if it's the same file as the comments or `labels.json`, as through a link".
- What it did: it said `Exported to w/export.csv`, and replaced `w/c.txt` with the export. The next run asked about `comment,topic,source,confidence`, and the label no longer matched a row. A link to comments outside the folder is refused.

**3. A plain list whose lines end in CR alone is read as one comment.**
- Input: `printf 'parcel is late\rcard charged twice\rlate fee\r' > c.txt`, as a spreadsheet's Macintosh text format saves it. Run it with any topics, and press `1` and `e`.
- Right answer: three comments, since the file has one on each line, or a refusal. A `.csv` with these endings is refused, with a clear message.
- What it did: it drew the three on separate lines as one question, with no warning. It exported one row, with one label for all three.

### For the owner to decide
Each of these looks deliberate, or is a gap that the notes name, but could hurt a user.
- **Should a run notice that the file has changed?** It's read once. I deleted both `parcel is late` lines of three during a run, and the totals still said `shipping 2 (66%)`, as did a new export. A weekly report from a run that's been left open would be out of date, with no warning.
- **Should an edited comment keep its label?** Even saving a CSV with LF for CR LF inside a cell makes it a new comment. The run says that it kept an answer, and the row has no label. After I labeled it again, a file of one test comment had two test results (`2 withheld`).
- **Should it warn when the input is an export?** `@support parcel is late` came back as `'@support parcel is late`, lost its label, and was next exported with two `'` marks. README.md does warn of this.
- **Should a one-column CSV allow commas without quotes?** A spreadsheet that's set to semicolons saves them so. `comment` and then `late, again` is refused with "line 2 doesn't have a cell for each column", and no option gives the separator.
- **Does Chinese or Turkish matter?** With `信用卡被扣了两次` labeled, the same text with one more character had no guess even at 0%, and a search for `迟到` didn't find `包裹迟到了`. A search for `iade` didn't find `İade`, though NOTES.md says that case doesn't matter. Rule 10 forbids changing what a word is.
- **Should long names be cut so that they still differ?** At 80 by 24, 32 topics that start with `Customer service` all read `Customer serv…` beside their keys.

## 2027-01-07, a second look, of e9c1e2f

The code is the same as in the review above, so its bugs and questions are still open.

### What I tried
All of it was in the built program, on a terminal, and in places that the first review left.
- Keys typed ahead while the program is busy, Escape followed closely by another key, a click, editing keys in a search, other terminals' key codes, every topic's key on a comment that scrolls, and closing the terminal.
- 52,000 random cells of quotes, signs and line breaks, with each separator, compared with the export. They came back with no change but `'` marks. Also repeated titles, no header, a title line, a `.tsv`, and two files joined together.
- Guesses on small counts against exact fractions, including 2,366 exact ties. Each named a likeliest topic, with the right confidence. Also up to 20 topics with no examples.
- That all of a long comment can be read, with long links, tabs, wide letters and emoji.
- Options before the files, `.` or a link as the folder, one project inside another, `export.csv` as a folder, a pipe or a link to nowhere, and a folder deleted during a run.
- A comment with 2,000 copies among 5,000 rows, and memory over some 6,000 keys, which stayed at about 11 MB.

### Bugs
The first needs a slow moment, and the others need an unusual file. I found no wrong guess, score or total.

**1. Escape and the next key are both lost if they arrive together, so a search's letters undo or change labels.**
- Input: run `tmp/main sample/comments.csv w --topics shipping,billing,account`. Press `/`, Enter, Enter and `2`, which saves a label. Send Escape and `/` within 50 ms, and type `refund`.
- That also happens at an ordinary typing speed, if both keys are pressed while the `2` is being handled. I saw it with the keys 0.15 s apart, on 200,000 short comments and on 5,000 of 500 words with 32 topics. I didn't at 0.25 s on the 200,000, or at 0.15 s on 5,000 or 100,000 short ones.
- Right answer: Escape leaves the list, `/` starts a search for `refund`, and the label stays, as happens when the keys are slower. NOTES.md says that an accepted label is never lost (rule 7), and that searching changes no answer (rule 13).
- What it did: it ignored Escape and `/`. The `e` wrote over the export, and the `u` undid the label. With the 32 topics `t1` to `t32`, the `n` then labeled that comment `t23` in place of `t2`. The only sign was the usual `Undid` or `Saved` line.

**2. `--column` reads the wrong column if an earlier title differs from it only in case.**
- Input: `c.csv` has the lines `Comment,id,comment`, `see notes,1,parcel is late` and `see notes,2,card charged twice`. Run `tmp/main c.csv w --topics shipping,billing,account --column comment`, and press `1` and `e`.
- Right answer: it asks about the third column, which has exactly that title, or refuses the file. README.md says that the comments are in "the one that `--column NAME` gives".
- What it did: it asked about `see notes`, with no warning, and exported both rows as `shipping,human`. Of two columns that are both called `comment`, it also takes the first without saying so.

**3. The export adds a second `'` to some cells that start with one, though they aren't formulas.**
- Input: `c.csv` has the lines `id,comment` and `'007,'24 hour' delivery took a week`. Run it with any topics, and press `e`.
- Right answer: both cells are exported as they are, as `'Next day' delivery took a week` is. README.md says that a row keeps its own cells, and it and NOTES.md give a `'` only to text that a spreadsheet could run as a formula.
- What it did: it exported `''007` and `''24 hour' delivery took a week`, so neither matches the original file in a lookup.

### For the owner to decide
Each of these looks deliberate, or follows from the notes, but could hurt a user.
- **Should a comment with many copies be asked about sooner?** Copies are one comment, so they don't make its words useful. In 5,000 rows, 2,000 said `Checkout crashes`, and no other row had those words. It wasn't asked about in 300 questions. The score was `60 of 60 right (100%)`, and the totals had `shipping 1,500 (30%)` first, `app 0 (0%)` and `blank 2,000 (40%)`. So the weekly report would miss what customers wrote about most.
- **Should the mouse be able to select the totals?** The ticket wants to copy them into a report. The program takes over the mouse, so most terminals then select text only while Shift is held. Neither README.md nor the screen says so.
- **Should `e` replace an `export.csv` that the program didn't write?** With `.` as the folder, it replaced an unrelated file of that name with no warning. That's a common name for a download.
- **Should it say which column it's reading?** A one-column `.csv` with no header lost its first comment, `parcel is late`, to the header, and so from the questions and the totals. A `.tsv` is read as a plain list, so its header became a comment, and each id became part of its comment. Neither gave a warning.
- **Should an exact tie be a guess?** Label `card card charged` billing and `parcel parcel late` shipping, and lower the confidence to 50%. `card parcel` is exported as `shipping,guess,50%`, and `parcel card` as `billing,guess,50%`, though they have the same words.
- **Should repeating an answer say that nothing was saved?** The picked comment closes as it does after a change. A `u` that's meant for that key then takes back the answer before it, which may be another comment's.
