// Starting another part, and keeping one in a file.
import icons { Icon }
import uploads
import widgets/dialog
import widgets/menus
import widgets/toasts
import ../changes
import ../desk
import ../downloads
import ../draft
import ../samples
import ../screens { Screen }
import ../text/parse { parse }
import ../text/review_file
import ../work { Work }

pub view PartMenu() {
  var is_choosing_file = false

  <menus.Menu class="ghost">
    view label() { "Part" <Icon name={icons.chevron_down}/> }
    <menus.MenuItem on.click={begin(Work { source: samples.blank }, :notes)}>
      "New part"
    </menus.MenuItem>
    <menus.MenuItem on.click={downloads.as_review()}>"Save this review to a file"</menus.MenuItem>
    <menus.MenuItem on.click={@is_choosing_file = true}>"Open a saved review"</menus.MenuItem>
    <hr/>
    <menus.MenuItem on.click={begin(Work { source: samples.laendler }, :review)}>
      "Sample: Ländler"
    </menus.MenuItem>
    <menus.MenuItem on.click={begin(Work { source: samples.barcarolle }, :review)}>
      "Sample: Barcarolle, in English"
    </menus.MenuItem>
  </menus.Menu>
  if @is_choosing_file { <FileChooser on.close={@is_choosing_file = false}/> }
}

view FileChooser(on.close) {
  fn choose(files: [File]) {
    if files.first() is some(file) { open_file(file) }
    on.close()
  }

  <dialog.Dialog aria-label="Open a saved review" on.close={on.close()}>
    <div class="stack">
      <h2>"Open a saved review"</h2>
      <uploads.DropZone class="empty" on.files={choose(value)}>
        <uploads.FileButton accept=".json" multiple={false} on.files={choose(value)}>
          "Choose a file"
        </uploads.FileButton>
        <p>"or drop it here"</p>
      </uploads.DropZone>
      <button class="ghost" on.click={on.close()}>"Cancel"</button>
    </div>
  </dialog.Dialog>
}

action open_file(file: File) {
  skip if running

  text = (await Files.read_text(file)) else ""
  if review_file.read_back(text) is some(kept) and not parse(kept.source).has_errors() {
    begin(
      Work { source: kept.source, decisions: kept.decisions },
      :review,
      unapplied: kept.unapplied,
    )
  } else {
    toasts.show("That file isn't a saved review.", kind: :error)
  }
}

action begin(work: Work, screen: Screen, unapplied: Text? = none) {
  skip if running

  detail = "The page holds one part at a time. To keep this one, save it to a file first."
  question = "Replace “{desk.part.title}”?"
  if has_own_work() and not await dialog.confirm(question, detail, accept: "Replace") { return }

  if not changes.replace_part(work, unapplied else work.source) { return }
  screens.show(if draft.is_changed { :notes } else { screen })
}

fn has_own_work() -> Bool {
  is_sample = [samples.blank, samples.laendler, samples.barcarolle].has(desk.source)
  draft.is_changed or not is_sample or desk.open_count < desk.queue.size
}
