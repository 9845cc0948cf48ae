// The marked part as a LilyPond or a MusicXML file. The writers have their own tests in text/.
import test_tabs { css, open_tab }
import ./helpers { field, open_part, sign_at }

with test_tabs

const short_piece = """
  title: "Max" & <Moritz>
  names: english
  clef: bass
  key: D minor
  time: 2/4
  b4~ | b4. r8 | bb8t a g f4
  """

fn downloaded(button: Str) -> Text {
  tab = open_part(short_piece)
  for step in ["Bracket it", "Add reminder", "Marked part", button] { tab.click(step) }
  tab.downloads()[0].text()
}

test "the LilyPond file has the notes and the verdicts" {
  expect downloaded("LilyPond").lines()[2..] == [
    `\header { title = "\"Max\" & <Moritz>" }`,
    "",
    `{`,
    `  \clef bass`,
    `  \key d \minor`,
    `  \time 2/4`,
    `  \partial 1*96/384`,
    `  h!4~ |`,
    `  h?4. r8 |`,
    `  \tuplet 3/2 { b!8 a8 g8 } f4 |`,
    `  \bar "|."`,
    `}`,
  ]
}

test "the MusicXML file has the notes and the verdicts" {
  xml = downloaded("MusicXML")
  pieces = [
    `<work-title>"Max" &amp; &lt;Moritz&gt;</work-title>`,
    `<measure number="0" implicit="yes">`,
    `<divisions>96</divisions><key><fifths>-1</fifths><mode>minor</mode></key>`,
    `<step>B</step><alter>0</alter><octave>3</octave></pitch><duration>144</duration>`,
    `<tie type="stop"/><type>quarter</type><dot/><accidental parentheses="yes">natural<`,
    `<step>B</step><alter>-1</alter><octave>3</octave></pitch><duration>32</duration>`,
    `<type>eighth</type><accidental>flat</accidental><time-modification>`,
    `<note><rest/><duration>48</duration><type>eighth</type></note>`,
  ]
  for piece in pieces { expect xml.contains(piece) }
  expect xml.lines().count(line => line.contains("<accidental")) == 3
}

test "both downloads and a saved review are named after the part" {
  tab = open_tab("/")
  for step in ["Marked part", "LilyPond", "MusicXML", "Part", "Save this review to a file"] {
    tab.click(step)
  }

  expect tab.downloads().map(file => file.name)
    == ["Ländler aus Grinzing.ly", "Ländler aus Grinzing.musicxml", "Ländler aus Grinzing.json"]
}

test "a title with a percent sign is whole in the marked part and both downloads" {
  title = each("100% Wien", "100 % Wien")
  tab = open_part("title: {title}\ntime: 3/4 % Walzer\nc'2. | % Trio")
  for step in ["Marked part", "LilyPond", "MusicXML"] { tab.click(step) }
  expect tab.texts(css(".sheet h2")) == [title] and tab.count(css(".sheet .mark-bar_line")) == 1
  expect tab.downloads()[0].text().contains("title = \"{title}\"")
  expect tab.downloads()[1].text().contains("<work-title>{title}</work-title>")
  tab.click("Notes")
  expect tab.count(css(".problems")) == 0
}

test "the sheet and both downloads leave out a reopened verdict and an unapplied draft" {
  tab = open_part("fisis geses | f g")
  for step in ["Add reminder", "Bracket it", "Notes"] { tab.click(step) }
  tab.type(field, "fes geses | f g")
  for step in ["Apply and review", "Notes"] { tab.click(step) }
  tab.type(field, "cis d | e f")
  for step in ["Marked part", "LilyPond", "MusicXML"] { tab.click(step) }
  expect [0, 1, 2, 3].map(note => sign_at(tab, ".sheet", note))
    == ["flat", "double flat", "", "(natural)"]
  expect tab.downloads()[0].text().lines().filter(line => line.ends_with("|"))
    == ["  fes!4 geses!4 |", "  f4 g?4 |"]
  notes = tab.downloads()[1].text().lines().filter(line => line.contains("<note>"))
  expect notes.map(line => line.cut_text("</type>").1 else "") == [
    "<accidental>flat</accidental></note>",
    "<accidental>flat-flat</accidental></note>",
    "</note>",
    `<accidental parentheses="yes">natural</accidental></note>`,
  ]
}
