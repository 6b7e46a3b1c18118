// The command line. The comments on Options and its fields are what --help prints.
import cli

// Labels the doubtful comments in COMMENTS, which is a .csv file or has a comment on each line. The
// labels are kept in FOLDER, and a later run carries on from them.
pub data Options {
  comments: cli.File,
  folder: cli.File,
  topics: Text?,  // the topics, with commas between them; needed the first time
  column: Text?,  // the column of a .csv file that has the comments; later runs remember it
}

Options is cli.Cli {
  comments as "COMMENTS", folder as "FOLDER", topics as "--topics LIST", column as "--column NAME"
}
