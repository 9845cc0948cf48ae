import widgets/dialog
import widgets/tabs
import widgets/toasts
import widgets/tooltips
import ./commands
import ./draft
import ./screens { Screen }
import ./ui/help { Help }
import ./ui/marked_screen { MarkedScreen }
import ./ui/notes_screen { NotesScreen }
import ./ui/review_screen { ReviewScreen }
import ./ui/toolbar { Toolbar }

view Page() {
  <div class="app" on.keydown={commands.press(event)}>
    <header class="masthead">
      <hgroup>
        <h1>"Courtesy Accidental Review"</h1>
        <p>"Decide where a player needs reminding"</p>
      </hgroup>
      <tabs.Tabs
        id="screens"
        aria-label="Steps"
        items={Screen.all}
        selected={screens.shown}
        on.select={screens.show(value)}
      >
        view label(screen) { {screen.label} }
      </tabs.Tabs>
      <Toolbar/>
    </header>
    <main>
      <tabs.Panel id="screens" class="stack">
        if draft.is_changed and screens.shown != :notes {
          <p class="banner tint-open">
            "You've changed the notes, but haven't applied that yet."
            <button class="small" on.click={screens.show(:notes)}>"Back to the notes"</button>
          </p>
        }
        match screens.shown {
          :notes => <NotesScreen/>
          :review => <ReviewScreen/>
          :marked => <MarkedScreen/>
        }
      </tabs.Panel>
    </main>
    if screens.is_help_open { <Help on.close={screens.set_help_open(false)}/> }
    <dialog.ConfirmDialog/>
    <toasts.ToastList/>
    <tooltips.Tooltips/>
  </div>
}
