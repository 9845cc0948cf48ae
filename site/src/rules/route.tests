import ../text/parse { parse }

// The bars' indexes as they're played, with the halves of a split bar joined by a plus.
fn played(source: Str) -> Text {
  route = through(parse("time: 2/4\n{source}").part.bars)
  var text = ""
  for at, visit in route {
    if at > 0 {
      text += if route[at - 1].played_bar == visit.played_bar { "+" } else { " " }
    }

    text += "{visit.bar}"
  }

  text
}

test played {
  ""                                       => ""
  "c2 | d"                                 => "0 1"
  "c2 | d :| e"                            => "0 1 0 1 2"
  "c2 |: d :|: e | f :| g"                 => "0 1 1 2 3 2 3 4"
  "c2 | [1 d | e :| [2 f | g"              => "0 1 2 0 3 4"
  "|: c4 | d2 | e4 :|: f4 | g2 | a4 :|"    => "0 1 2+0 1 2+3 4 5+3 4 5"
  "c4 | d2 | [1 e4 :| [2 f4 |: g4 | a2 :|" => "0 1 2+0 1 3+4 5 4 5"
  "c2 | d4 | e4 :|"                        => "0 1 2 0 1 2"
  "c2 | d4 | [1 e4 :| [2 f4"               => "0 1 2 0 1 3"
  "c4 |: d4 :| e4"                         => "0+1 1+2"
  "c2 | d4 :| e8"                          => "0 1 0 1 2"
  "c2 | d4 :|\ntime: 4/8\ne4"              => "0 1 0 1 2"
}
