// Does what a key asks for that needs the disk, and says on the screen how that went.
import io
import ./app { App, Change }
import ./folder { ExportRefusal, Folder }
import ./store { Store }
import ./view

// A change is shown only once it's on the disk, so there's never anything left to save at the end.
fn apply(edit app: App, change: Change, edit store: Store, folder: Folder) {
  // The app becomes what `after` gives, if that was saved, and otherwise its work stays the same.
  claim if (old app).after(change) is some(next) and Store.save never failed {
    Store.save returned _ and identical(app, next)
  }

  claim if Store.save failed _ or (old app).after(change) is none {
    identical(app.project, old app.project) and app.question == old app.question
  }

  // What's saved is the changed work, or if that has failed, the work as it was.
  claim before Store.save(_, into, current) {
    into == folder
      and (old app).after(change) is some(next)
      and identical(current, if Store.save failed _ { old app.project } else { next.project })
  }

  next = app.after(change) else return
  store.save(folder, next.project) catch e {
    app.notice = if e.reason is :changed {
      :warning("That key was ignored. The saved work changed or can't be read, so restart.")
    } else if store.put_back(folder, app.project) {
      :warning("That key was ignored, since it couldn't be saved: {e}")
    } else {
      :warning("That key couldn't be saved safely, but may count in the next run: {e}")
    }

    return
  }

  app = next
}

fn write_export(edit app: App, folder: Folder) {
  claim before Folder.save_export(into, text) { into == folder and text == (old app).to_csv() }
  claim identical(app.project, old app.project)
  claim (app.notice is :info(_)) == Folder.save_export returned _

  folder.save_export(app.to_csv()) catch e {
    app.notice = match e {
      ExportRefusal(refusal) => :warning("Couldn't export: {refusal.reason}")
      io.Error(error) => :warning("Couldn't export: {error}")
    }

    return
  }

  app.notice = :info("Exported to {folder.export_path().display()}")
}

// One pass of the view, and whatever its key asked for.
pub fn show_and_act(edit app: App, edit store: Store, folder: Folder) {
  claim before Store.save(_, into, _) { into == folder }
  claim before Folder.save_export(into, _) { into == folder }

  claim view.show.calls.size == 1
  claim before apply(_, change, _, into) {
    last view.show returned some(:change(asked)) and change == asked and into == folder
  }

  claim if view.show returned some(:change(_)) { apply.calls.size == 1 }
  claim (write_export called) == (view.show returned some(:export))

  // Whatever the key, the work on the screen changes only to what has just been saved.
  claim identical(app.project, old app.project)
    or last Store.save(_, into, current) returned _
      and into == folder
      and identical(current, app.project)

  match view.show(edit app) {
    some(:change(change)) => apply(edit app, change, edit store, folder)
    some(:export) => write_export(edit app, folder)
    none => {}
  }
}
