import ../text/parse { parse }

fn review_of(source: Str) -> Review { Review(parse(source).music) }

test "each verdict is printed, and a needed sign takes none" {
  var review = review_of("fis gis ais | f g a")
  expect not review.decide(0, :settled(:omit)) and not review.decide(6, :settled(:add))
  for index, verdict in Verdict.all { review.decide(3 + index, :settled(verdict)) }
  expect review.printed().map(note => note.sign)
    == [:sharp, :sharp, :sharp, :natural, :natural, none]
  expect review.printed().map(note => note.is_bracketed)
    == [false, false, false, false, true, false]
}

test "the queue goes round, and takes in a reminder on a safe note" {
  var review = review_of("fis gis | f c g")
  expect review.queue() == [2, 4] and review.next_open(2) == 4 and review.next_open(4) == 2
  for at in 2..=4 { review.decide(at, :settled(:add)) }
  expect review.queue() == [2, 3, 4] and review.next_open(0) is none
}
