import ../text/names { Naming }

pub view TypingGuide(naming: Naming) {
  <section class="paper">
    <header class="caption">
      <h2>"How to type"</h2>
      <p class="muted">"Name each note as it sounds. The page works out the signs."</p>
    </header>
    <dl>
      if naming == :german {
        <Tip sample="c cis es fis b h">
          "Note names. For C♯ and B♭, begin with " <code>"names: english"</code>
        </Tip>
        <Tip sample="key: Es-Dur">"A key, on its own line, before any bar"</Tip>
      } else {
        <Tip sample="c c# eb f# bb b">"Note names"</Tip>
        <Tip sample="key: Eb major">"A key, on its own line, before any bar"</Tip>
      }
      <Tip sample="c, c c' c''">"Octaves. Middle C is " <code>"c'"</code></Tip>
      <Tip sample="c'2 c'4. c'8t">
        "Half, dotted quarter, triplet eighth. A length holds until the next"
      </Tip>
      <Tip sample="r4 g'~ | g'">"A rest, and a tie over a bar line"</Tip>
      <Tip sample="|: c' :|: d' :|">
        "Sections that are played twice. The first can do without its " <code>"|:"</code>
      </Tip>
      <Tip sample="g'~ |: g'">
        "A tie into a section, held the first time and struck the second"
      </Tip>
      <Tip sample="[1 e' :| [2 f' |">"First and second endings, each at the start of a bar"</Tip>
      <Tip sample="time: 6/8">"The time, against which bars are checked"</Tip>
      <Tip sample="clef: bass">"Treble, alto, tenor or bass"</Tip>
      <Tip sample="% Trio">"A comment, on any line but the title's"</Tip>
    </dl>
  </section>
}

view Tip(sample: Str, children: view()) {
  <dt><code>{sample}</code></dt>
  <dd>children()</dd>
}
