import ../cursor
import ../desk
import ../screens { show_spot }
import ../text/wording
import ./spot { Status }

pub view Queue() {
  task follow_current {
    restart on cursor.current

    if cursor.current is some(at) { Window.reveal_row("queue", "{at}") }
  }

  total = desk.queue.size
  decided = total - desk.open_count

  <aside class="paper queue" aria-label="Queue">
    <header>
      <h2>"Queue"</h2>
      <p class="muted tally">"{decided} of {total} decided"</p>
      <progress aria-label="Spots decided" max={max(total, 1)} value={decided}></progress>
    </header>
    <ol id="queue">
      for at in desk.queue key at row_height 52 { <Row at={at}/> }
    </ol>
  </aside>
}

view Row(at: Size) {
  if at >= desk.part.notes.size { return }

  <li>
    <button class="plain" aria-current={cursor.current == at} on.click={show_spot(at)}>
      <i>{wording.note_name(desk.parsed, at)}</i>
      <span>
        <span class="place">{wording.place(desk.parsed, at)}</span>
        <small>{wording.topics(desk.parsed, at).join(", ")}</small>
      </span>
      <Status at={at}/>
    </button>
  </li>
}
