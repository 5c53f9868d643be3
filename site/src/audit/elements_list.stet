// The form's headings, links and fields, as lines to look through and go to.
import widgets/dialog { Dialog }
import widgets/list_keys
import ../rules/elements { Listing, Row, Sublist }
import ../session
import ./dialogs

pub view ElementsList(listing: Listing, chosen: Row) {
  // Looking through the list changes nothing.
  claim never uses session.apply except [dialogs.go_to]

  live lines = listing.lines(chosen.sublist)

  task keep_in_view {
    restart on chosen

    Window.scroll_into_view("row-{chosen.sublist.name}-{chosen.at}")
  }

  fn press(event: KeyEvent) {
    if event.ctrl or event.alt or event.meta { return }
    if event.key == "Enter" {
      // The Enter that pressed the keypad's button may still be held.
      if not event.repeat { dialogs.go_to(chosen) }
    } else {
      dialogs.look_at(row_after(event.key, chosen, @lines.size) else return)
    }

    event.prevent_default()
  }

  <Dialog aria-label="Elements list" on.close={dialogs.close()} on.keydown={press(event)}>
    <div class="elements">
      <header>
        <h2>"Elements list"</h2>
        <button
          type="button"
          class="small"
          on.click={dialogs.close()}
          on.keydown.enter={event.stop_propagation()}
        >
          "Close"
        </button>
      </header>
      // The arrows work from anywhere in the dialog, so these stay out of the Tab order.
      <div role="tablist" aria-label="Parts of the list">
        for sublist in Sublist.all {
          <button
            type="button"
            role="tab"
            tabindex="-1"
            aria-selected={sublist == chosen.sublist}
            aria-controls="rows"
            on.click={dialogs.look_at(Row { sublist })}
          >
            {sublist.title}
          </button>
        }
      </div>
      <div
        id="rows"
        role="listbox"
        tabindex="0"
        autofocus
        aria-label={chosen.sublist.title}
        aria-activedescendant="row-{chosen.sublist.name}-{chosen.at}"
      >
        for at, line in @lines key (chosen.sublist, at) {
          <div
            id="row-{chosen.sublist.name}-{at}"
            role="option"
            aria-selected={at == chosen.at}
            on.click={dialogs.go_to(Row { sublist: chosen.sublist, at })}
          >
            {line.text()}
          </div>
        }
      </div>
      <p class="keys muted">"← and → change the part, ↑ and ↓ the row. Enter goes there."</p>
    </div>
  </Dialog>
}

// Returns none if the key isn't one that moves through the list.
fn row_after(key: Str, row: Row, row_count: Size) -> Row? {
  if list_keys.move_for(key, :column) is some(move) {
    return Row {
      ..row,
      at: try list_keys.item_after(move, Size(row.at), row_count, :stop, _ => true),
    }
  }

  move = try list_keys.move_for(key, :row)
  sublist = Sublist.all[
    try list_keys.item_after(move, Int(row.sublist), Sublist.all.size, :stop, _ => true)
  ]
  if sublist == row.sublist { row } else { Row { sublist } }
}
