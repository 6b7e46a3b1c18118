// A folder for a test that has no command line, whose comments are in a missing in.txt.
pub fn at(path: Path) -> Folder {
  Folder { path, comments: CommentsFile { path: "in.txt", at_start: none } }
}
