// The result: the marked part, and the choices in it that disagree.
import icons { Icon }
import ../changes
import ../desk
import ../downloads
import ../rules/risks { RiskKind }
import ../rules/signs { Verdict }
import ../screens { show_spot }
import ../staff/layout { Score }
import ../text/wording
import ./spot { Excerpt, Tag }
import ./staff { Staff, Tint }

pub view MarkedScreen() {
  live score = Score { part: desk.part, printed: desk.score.printed }
  live tints = Map.of(desk.inconsistencies.flat_map(notes => notes), at => (at, Tint.inconsistent))

  <div class="marked">
    <section class="paper sheet">
      <Outputs/>
      <h2>{desk.part.title}</h2>
      <Staff
        class="pickable"
        score={@score}
        label="The marked part"
        line_width={940.0}
        tints={@tints}
        on.pick={show_spot(value)}
      />
    </section>
    <Findings/>
  </div>
}

view Outputs() {
  <div class="row outputs">
    <button class="ghost end" on.click={downloads.as_music_xml()}>
      <Icon name={icons.download}/>"MusicXML"
    </button>
    <button class="ghost" on.click={downloads.as_lilypond()}>
      <Icon name={icons.download}/>"LilyPond"
    </button>
    <button class="ghost" on.click={Window.print()}>
      <Icon name={icons.printer}/>"Print"
    </button>
  </div>
}

view Findings() {
  <div class="stack findings">
    if desk.review.next_open(-1) is some(next) {
      <p class="banner tint-open">
        <span>
          "{desk.open_count.with_noun("spot is", "spots are")} still open, and printed with no reminder."
        </span>
        <button class="small" on.click={show_spot(next)}>"Go on reviewing"</button>
      </p>
    }
    <Inconsistencies/>
    if desk.open_count < desk.queue.size { <Habits/> }
  </div>
}

view Inconsistencies() {
  <section class="paper stack">
    <h2>"Inconsistent choices"</h2>
    if desk.inconsistencies.is_empty() { <p class="muted">"No two parallel passages disagree."</p> }
    for inconsistency in desk.inconsistencies key inconsistency[0] {
      <div class="inconsistency">
        <h3>"One spot, in {wording.bar_list(desk.parsed, inconsistency)}"</h3>
        for at in inconsistency key at { <Choice at={at} inconsistency={inconsistency}/> }
      </div>
    }
  </section>
}

view Choice(at: Size, inconsistency: List<Size>) {
  if at >= desk.part.notes.size { return }

  verdict = desk.review.standing(at).verdict() else return
  place = wording.place(desk.parsed, at)

  <div class="passage">
    <div class="row">
      <button class="link" on.click={show_spot(at)}>{place}</button>
      <Tag decision={:settled(verdict)}/>
      <button
        class="small"
        aria-label="Match this: {place}"
        on.click={changes.record(inconsistency, :settled(verdict))}
      >
        "Match this"
      </button>
    </div>
    <Excerpt at={at} line_width={480.0}/>
  </div>
}

// Shows a drift in house style, even between passages that aren't parallel.
view Habits() {
  <section class="paper stack">
    <h2>"By kind of risk"</h2>
    <ul class="habits">
      for kind in RiskKind.all {
        counts = Verdict.all.filter_map(verdict => {
          count = desk.review.count(kind, verdict)
          if count == 0 { none } else { some("{count} {wording.outcome(verdict)}") }
        })
        if not counts.is_empty() {
          <li><b>"{wording.risk_name(kind)}: "</b>{counts.join(", ")}</li>
        }
      }
    </ul>
  </section>
}
