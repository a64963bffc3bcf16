// The board that the user is working on, and how it's kept in step with its file.
import io
import ./app { App }
import ./board_file { BoardFile }
import ./board_text
import ./rescue { Unsaved }

pub type Workspace {
  pub app: App,
  file: BoardFile,
  // The revision of the board that the file holds.
  saved_revision: Int = 0,
  // Where failed editors and loads have left the user's text. It's said again at the end, since the
  // next key clears a message, and a signal that stops the editor also stops the screen.
  pub reminders: List<Text> = [],
}

// A file that doesn't exist yet holds an empty board.
pub fn Workspace.open(path: Path) -> Workspace {
  (file, board) = board_file.open_or_start(path)
  Workspace { app: App.new(board), file }
}

// This alone says whether the board is unsaved. `save_problem` only says why, once a save has
// failed.
pub fn Workspace.has_unsaved_changes(self) -> Bool { @app.history.revision != @saved_revision }

// After a failure, the user is told and can go on working, and the save is tried again.
pub fn Workspace.save_changes(edit self, path: Path) {
  claim @saved_revision == @app.history.revision or @app.save_problem is not none
  claim if @saved_revision != old @saved_revision {
    BoardFile.save(board: old @app.history.board) returned _
  }

  if not @has_unsaved_changes() { return }
  @file.save(path, @app.board()) catch e {
    @app.save_problem = match e {
      io.Error { reason: :busy, .. } =>
        "Not saved: someone else is saving the file, or its disk is busy"
      else => "Not saved: {e}"
    }

    return
  }

  @mark_saved()
}

pub fn Workspace.reload(edit self, path: Path) {
  // The user's board only gives way to one that was really read.
  claim before App.load(_, _) { io.read_text returned _ }

  // And only once it's in a file: the board's own, or a copy.
  claim before App.load(app, _) {
    app.history.revision == old @saved_revision
      or BoardFile.save(board: app.history.board) returned _
      or any io.save_new_private(_, bytes, _) returned _ {
        bytes == board_text.write(app.history.board).bytes
      }
  }

  @save_changes(path)
  (file, board) = board_file.open(path) catch e {
    @app.notice = :warning("Can't load the file: {e}")
    return
  }

  var copy_path: Path? = none
  if @has_unsaved_changes() {
    copy_path = rescue.keep_copy(board_text.write(@app.board())) catch e {
      why = "{e.reason} ({io.temp_folder().display()})"
      @app.notice = :warning("No copy could be kept, so nothing was loaded: {why}")
      return
    }
  }

  @file = file
  @app.load(board)
  @mark_saved()
  if copy_path is some(kept) {
    message = "Your unsaved board was copied"
    @app.notice = :warning("{message}. {@app.notice.text()} The copy is {kept.display()}")
    @reminders.push("{message} to {kept.display()}")
  }
}

fn Workspace.mark_saved(edit self) {
  @saved_revision = @app.history.revision
  @app.save_problem = none
}

// Tries one last save, and returns the work that the board's file still doesn't have.
pub fn Workspace.finish(edit self, path: Path) -> List<Unsaved> {
  claim result.is_empty() == (not @has_unsaved_changes() and @app.mode is not :mending(_))

  @save_changes(path)
  var work = List<Unsaved>()
  if @has_unsaved_changes() {
    reason = @app.save_problem else panic("`save_changes` claims to say why it failed")
    work.push(Unsaved { text: board_text.write(@app.board()), reason })
  }

  if @app.mode is :mending(draft) {
    work.push(Unsaved { text: draft.text, reason: "your last edit wasn't accepted" })
  }

  work
}
