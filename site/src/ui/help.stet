import widgets/dialog
import widgets/shortcuts
import ../commands

pub view Help(on.close) {
  <dialog.Dialog aria-label="How it works" on.close={on.close()}>
    <div class="stack">
      <header class="row">
        <h2>"How it works"</h2>
        <button class="end" on.click={on.close()}>"Close"</button>
      </header>
      <p>
        "A sharp or flat lapses at the bar line, so players sometimes need reminding. Type a part "
        "under Notes, give each risky spot a verdict under Review, and take away the marked part."
      </p>
      <p>
        "No verdict can change a pitch or remove a sign that's needed. An edit reopens only the "
        "verdicts that depended on it. Your work is kept in this browser, and is sent nowhere."
      </p>
      <shortcuts.Sheet commands={commands.all}/>
    </div>
  </dialog.Dialog>
}
