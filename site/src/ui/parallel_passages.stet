// Offers a spot's verdict to its parallel passages.
import icons { Icon }
import ../changes
import ../cursor
import ../desk
import ../offers
import ../text/wording
import ./spot { Excerpt, Status }

pub view ParallelPassages(at: Size) {
  if cursor.verdict is some(verdict) and not cursor.offered.is_empty() {
    <div class="offer" role="group" aria-label="Parallel passages">
      <header class="row">
        <h3 role="status">
          "It's {wording.outcome(verdict)} here. The same in the parallel passages?"
        </h3>
        <button class="ghost end" on.click={cursor.move_on()}>"Only here"</button>
        <button class="primary" disabled={cursor.ticked.is_empty()} on.click={changes.extend()}>
          "Extend to {cursor.ticked.size.with_noun("passage", "passages")}"
        </button>
      </header>
      <div class="passages">
        for other in cursor.offered key other { <Offer at={other} original={at}/> }
      </div>
    </div>
  } else if not cursor.parallels.is_empty() {
    <p class="muted parallels">
      <Icon name={icons.equal}/>
      if cursor.parallels.size == 1 {
        "There's a parallel passage"
      } else {
        "There are parallel passages"
      }
      " in {wording.bar_list(desk.parsed, cursor.parallels)}."
    </p>
  }
}

view Offer(at: Size, original: Size) {
  note = desk.part.notes.get(at) else return
  is_exact = desk.part.notes.get(original)?.pitch == note.pitch

  <div class="passage">
    <div class="row">
      <label>
        <input
          type="checkbox"
          checked={cursor.ticked.has(at)}
          on.change={offers.tick(at, checked)}
        />
        "{wording.bar_name(desk.parsed, at)}{if is_exact { "" } else { ", transposed" }}"
      </label>
      <Status at={at}/>
    </div>
    <Excerpt at={at} line_width={480.0}/>
  </div>
}
