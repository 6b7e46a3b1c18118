import file_details
import system { FakeDisk }
import ./project { Project, Saved, SavedAnswer }
import ./sheet

test "the export can't replace the labels, whichever is a link to the other"
    with Fs, Disk, FileInfo, FileControl = FakeDisk.new() {
  io.make_folders("work")
  if each(true, false) {
    file_details.make_symlink("labels.json", "work/export.csv")
  } else {
    file_details.make_symlink("export.csv", "work/labels.json")
  }

  var app = App.new(Project.open(sheet.from_lines("late"), Saved { topics: ["a", "b"] }))
  work = folder.at("work")
  var store = Store.load(work).0
  apply(edit app, :answer(:topic(0)), edit store, work)
  write_export(edit app, work)
  expect Store.load(work).1?.answers == [SavedAnswer { comment: "late", topic: "a" }]
  expect app.notice == :warning("Couldn't export: export.csv and labels.json are the same file")
}
