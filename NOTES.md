# Notes

## Open questions
- **Should a skipped comment come back?** The spec has no skip, but some comments fit no topic. For now a skipped comment isn't asked about again unless the skip is undone, and it's exported as a guess or a blank.
- **Should copies count once or many times?** Rows with the same text are one comment for now. It's asked about once, trains once and counts once in the test results, and each of its rows is exported with the human label.

## Rules that must always hold
1. A comment that's reserved for testing never trains the classifier, and nor does a copy of it.
2. The classifier is measured only on comments that are reserved for testing.
3. Undoing a label restores every word count exactly.
4. A guess is always marked as a guess, and never replaces a person's label.
5. A guess below the chosen confidence is withheld, on the screen and in the export.
6. The export has every row once, in order, with a human label, a confident guess or a blank.
7. A label that the screen has accepted is never lost.
