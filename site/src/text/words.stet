// Splits a line of music into words, and remembers where each was typed.

// Lines count from 1, and `start` and `end` count bytes within the line.
pub data Span { line: Size, start: Size, end: Size }

pub data Word { text: Text, span: Span }

// These are words of their own, even with no space round them. Each comes before any that it begins
// with.
const marks: List<Text> = [":|:", ":|", "|:", "|", "~", "[1", "[2"]

pub fn split(line: Str, line_number: Size) -> List<Word> {
  var words = List<Word>(), offset = 0, is_in_word = false
  for character in line.chars {
    start = offset
    offset += "{character}".size
    if words.last() is some(last) and start < last.span.end { continue }
    mark = if character is ':' | '|' | '~' | '[' { mark_starting(line[start..]) } else { none }
    text: Text = mark else line[start..offset]
    span = Span { line: line_number, start, end: start + text.size }
    is_gap = character.is_space() or character is '\u{a0}' | '\u{feff}'
    stands_alone = mark is not none
    if is_in_word and not is_gap and not stands_alone {
      edit word = words[words.size - 1]
      word.text.add(text)
      word.span.end = span.end
    } else if not is_gap {
      words.push(Word { text, span })
    }

    is_in_word = not is_gap and not stands_alone
  }

  words
}

fn mark_starting(text: Str) -> Text? { marks.first_where(mark => text.starts_with(mark)) }

expect split(" f’4~|f  g", 1).map(word => word.text) == ["f’4", "~", "|", "f", "g"]

expect split("|:c|[1d:|[2e:|:f:", 1).map(word => word.text)
  == ["|:", "c", "|", "[1", "d", ":|", "[2", "e", ":|:", "f:"]

expect split("c’ des", 3)[1].span == Span { line: 3, start: 5, end: 8 }
