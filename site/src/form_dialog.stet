// The frame and the buttons of a dialog that holds a form.
import widgets/dialog

// A click outside would throw away what's been entered, so this is the kind that ignores one.
pub view FormDialog(title: Str, children: view(), on.close) {
  <dialog.AlertDialog role="dialog" aria-label={title} class="form-dialog" on.close={on.close()}>
    <h2>{title}</h2>
    children()
  </dialog.AlertDialog>
}

// For one with no fields, which a click outside closes.
pub view ListDialog(title: Str, children: view(), on.close) {
  <dialog.Dialog aria-label={title} class="form-dialog" on.close={on.close()}>
    <h2>{title}</h2>
    children()
  </dialog.Dialog>
}

pub view FormButtons(label: Str, children: view(), on.cancel) {
  <footer>
    <button class="primary">{label}</button>
    <button type="button" class="ghost" on.click={on.cancel()}>"Cancel"</button>
    children()
  </footer>
}
