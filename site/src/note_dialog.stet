// The dialog for the parent's private note on a request.
import editing { Draft }
import ../../src/notes
import ../../src/overview { Card }
import ./form_dialog { FormButtons, FormDialog }

pub view NoteDialog(card: Card, on.close) {
  var draft = Draft.of(card.note)

  <FormDialog title={card.asked.wish.title} on.close={on.close()}>
    // Families share devices, so what's typed here isn't stored on this one.
    <form
      edits={edit @draft}
      key={card.asked.id}
      data-never-store=""
      on.submit={
        await Server.notes.write(card.asked.id, form)
        on.close()
      }
    >
      <div>
        <label>
          "A note that only you can see"
          <textarea value={edit @draft} autofocus></textarea>
        </label>
      </div>
      <FormButtons label="Save note" on.cancel={on.close()}/>
    </form>
  </FormDialog>
}
