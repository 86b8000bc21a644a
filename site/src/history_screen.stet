// A table of the requests that are done, declined or withdrawn.
import locale
import extra/data_table { DataTable }
import widgets/toasts
import ../../src/deciding
import ../../src/history { Closed }
import ./layout { Shell }
import ./request_card { PrivateNote }
import ./words

view HistoryScreen() at "/history" in Shell {
  live history = await Server.history.get()
  live columns = [
    data_table.column("title", "Request", also_shows: ["reply", "note"]),
    data_table.column("child", "Child", filter: true),
    data_table.column("due", "Due"),
    data_table.column("outcome", "Outcome", filter: true),
    data_table.column("closed", "Closed"),
    data_table.actions_column("Actions", width: 110),
  ]
  live table = data_table.table(@history.latest, closed => closed.id, @columns)

  <title>"History"</title>
  <header>
    <hgroup>
      <h1>"History"</h1>
      <p>
        "What's been done, declined or withdrawn."
        if @history.total > @history.latest.size {
          " These are the latest {@history.latest.size} of {@history.total.with_commas()}."
        }
      </p>
    </hgroup>
  </header>
  <DataTable table={@table} label="Closed requests" empty="Nothing has been closed yet.">
    view cell(closed, field) { <Cell closed={closed} field={field}/> }
  </DataTable>
}

view Cell(closed: Closed, field: Str) {
  match field {
    "title" => <div class="about">
      <strong>{closed.title}</strong>
      if not closed.reply.is_empty() { <p class="muted">"You said: “{closed.reply}”"</p> }
      <PrivateNote note={closed.note}/>
    </div>
    "child" => <span class="child-name child-{closed.color}">{closed.child}</span>
    "due" => "{locale.date(closed.due)}"
    "closed" => "{locale.date(closed.closed)}"
    "outcome" => <span
      class="badge"
      class.success={closed.outcome is :done}
      class.danger={closed.outcome is :declined}
    >
      {words.capitalized(closed.outcome.name)}
    </span>
    else => if closed.outcome is not :withdrawn {
      <button
        class="ghost small"
        aria-label="Reopen {closed.title}"
        on.click={
          await Server.deciding.reopen(closed.id)
          toasts.show("“{closed.title}” is back on your desk.")
        }
      >
        "Reopen"
      </button>
    }
  }
}
