// Offers a spot's verdict to its parallel passages.
import icons { Icon }
import ../changes
import ../desk
import ../text/wording
import ./spot { Excerpt, Status }

pub view ParallelPassages(at: Size) {
  if desk.current_verdict is some(verdict) and not desk.offers.is_empty() {
    <div class="offer" role="group" aria-label="Parallel passages">
      <header class="row">
        <h3 role="status">
          "It's {wording.outcome(verdict)} here. The same in the parallel passages?"
        </h3>
        <button class="ghost end" on.click={desk.decline_offers()}>"Only here"</button>
        <button class="primary" disabled={desk.ticked.is_empty()} on.click={changes.extend()}>
          "Extend to {desk.ticked.size.with_noun("passage", "passages")}"
        </button>
      </header>
      <div class="passages">
        for other in desk.offers key other { <Offer at={other} original={at}/> }
      </div>
    </div>
  } else if not desk.parallels.is_empty() {
    <p class="muted parallels">
      <Icon name={icons.equal}/>
      if desk.parallels.size == 1 {
        "There's a parallel passage"
      } else {
        "There are parallel passages"
      }
      " in {wording.bar_list(desk.parsed, desk.parallels)}."
    </p>
  }
}

view Offer(at: Size, original: Size) {
  note = desk.part.notes.get(at) else return
  is_exact = desk.part.notes.get(original)?.pitch == note.pitch

  <div class="passage">
    <div class="row">
      <label>
        <input type="checkbox" checked={desk.ticked.has(at)} on.change={desk.tick(at, checked)}/>
        "{wording.bar_name(desk.parsed, at)}{if is_exact { "" } else { ", transposed" }}"
      </label>
      <Status at={at}/>
    </div>
    <Excerpt at={at} line_width={480.0}/>
  </div>
}
