// The frame and the buttons of a dialog that holds a form.
import widgets/dialog

pub view FormDialog(title: Str, children: view(), on.close) {
  <dialog.Dialog aria-label={title} class="form-dialog" on.close={on.close()}>
    <h2>{title}</h2>
    children()
  </dialog.Dialog>
}

pub view FormButtons(label: Str, children: view(), on.cancel) {
  <footer>
    <button class="primary">{label}</button>
    <button type="button" class="ghost" on.click={on.cancel()}>"Cancel"</button>
    children()
  </footer>
}
