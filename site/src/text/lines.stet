// Tells what a line of the text is, and takes off its comment.
import ./words { Span, Word }

pub data Setting { name: Text, value: Text, span: Span }

pub type Line = title(Text) | setting(Setting) | music(List<Word>)

pub fn read(text: Str, number: Size) -> Line {
  // A title may have anything in it, even a % or a repeat sign.
  if text.cut(':') is (label, some(title)) and label.trim().lower_ascii() == "title" {
    return :title(title.trim())
  }

  line = text.cut('%').0
  if as_setting(line, number) is some(setting) { return :setting(setting) }
  :music(words.split(line, number))
}

fn as_setting(line: Str, number: Size) -> Setting? {
  (label, some(value)) = line.cut(':') else return none
  [name] = label.words().list() else return none

  // The colon may belong to a repeat sign instead.
  if name.has('|') or value.starts_with("|") { return none }
  Setting { name, value: value.trim(), span: Span { line: number, start: 0, end: line.size } }
}
