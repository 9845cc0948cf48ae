import ../cursor
import ../desk
import ../screens { show_spot }
import ./queue { Queue }
import ./spot { SpotCard, tint_of }
import ./staff { Staff }

pub view ReviewScreen() {
  live tints = Map.of(desk.queue, at => (at, tint_of(desk.review.decisions[at])))

  if desk.part.notes.is_empty() {
    <div class="paper empty">
      <p>"There are no notes to review yet."</p>
      <button class="primary" on.click={screens.show(:notes)}>"Type the part"</button>
    </div>
    return
  }

  <div class="review">
    <div class="stack">
      if cursor.current is some(at) { <SpotCard at={at}/> }
      if desk.open_count == 0 { <Finished/> }
    </div>
    <Queue/>
    <section class="paper overview">
      <header class="caption">
        <h2>{desk.part.title}</h2>
        <p class="muted">"Click any note to look at it."</p>
      </header>
      <Staff
        class="pickable"
        score={desk.score}
        label="The whole part"
        tints={@tints}
        current={cursor.current}
        on.pick={show_spot(value)}
      />
    </section>
  </div>
}

view Finished() {
  <p class="banner tint-settled" role="status">
    <span>
      if desk.queue.is_empty() {
        "Nothing in this part looks risky."
      } else {
        "Every spot has a verdict."
      }
      if not desk.inconsistencies.is_empty() {
        " {desk.inconsistencies.size.with_noun("spot is", "spots are")} marked differently in parallel passages."
      }
    </span>
    <button on.click={screens.show(:marked)}>"See the marked part"</button>
  </p>
}
