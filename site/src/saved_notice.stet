// The toast that follows a save, which never says that edits are saved when they aren't.
import drafts
import widgets/toasts

// Draw this once the form at `path` has been saved, and until `on.over`. That comes when the toast
// has gone, or as soon as the form has edits again.
pub view SavedNotice(path: Str, has_edits: Bool, on.over) {
  // Autosave lists another tab's edits, and any that it couldn't put back.
  live lists_edits = drafts.all.any(it => it.path == path and it.status is not :editing | :sending)
  live text = if @lists_edits {
    "The form is saved, but not the edits that are listed above it."
  } else {
    "Your changes are saved."
  }

  // The toast has a button because only such a toast goes when its task is stopped.
  task say_saved {
    restart on has_edits, @text

    if not has_edits {
      _ = await toasts.show_with_button(@text, "OK", kind: :success, duration: 5s)
    }

    await on.over()
  }
}
