import ../text/parse { parse }
import ./origins
import ./risks { RiskKind }
import ./signs { Verdict }

const kept = Decision.settled(:add)
const reopened = Decision.reopened(:add)

fn edit_between(before: Str, after: Str) -> Edit {
  (old_part, new_part) = (parse(before).part, parse(after).part)
  Edit {
    before: Music(old_part),
    after: Music(new_part),
    origins: origins.find(old_part, new_part),
  }
}

fn all_added(music: Music) -> List<Decision> {
  var review = Review(music)
  for at in review.queue() { review.decide(at, kept) }
  review.decisions
}

// Adds every reminder, edits the part, and returns the queue.
fn outcome(before: Str, after: Str) -> List<(Size, Decision)> {
  change = edit_between(before, after)
  review = change.apply(all_added(change.before))
  review.queue().map(at => (at, review.decisions[at]))
}

test "editing a cause or the note itself reopens just that decision" {
  after = each("fes4 gis | f g", "f4 gis | f g", "fis2 gis4 | f g", "fis4 gis | f2 g4")
  expect outcome("fis4 gis | f g", after) == [(2, reopened), (3, kept)]
}

test "a decision is reopened when its cause is edited, even if a twin takes over" {
  expect outcome("fis fis | f", "fis g | f") == [(2, reopened)]
}

test "a new risk or key reopens a decision, and a sign that becomes needed ends it" {
  expect outcome("fis c | f", "fis fis' | f") == [(2, reopened)]
  expect outcome("key: D-Dur\nd |\nkey: C-Dur\nf c", "key: G-Dur\nd |\nkey: C-Dur\nf c")
    == [(1, kept), (2, reopened)]
  expect outcome("fis~ | fis", "fis | fis").is_empty()
}

test "a decision is reopened when only the likely mistake changes" {
  expect outcome("key: Fis-Dur\nh |\nkey: C-Dur\ne", "key: B-Dur\nh |\nkey: C-Dur\ne")
    == [(1, reopened)]
  expect outcome("fisis~ | fisis", "key: G-Dur\nfisis~ | fisis") == [(1, reopened)]
}

test "a decision is reopened when its risk becomes another kind, or goes" {
  after = each("fis' | f", "g | f", "key: G-Dur\ng |\nkey: C-Dur\nf", "fis | r | f")
  expect outcome("fis | f", after) == [(1, reopened)]
}

// With today's four kinds, no edit changes just the kind, so these risks are made by hand.
test "risks that differ only in their kind aren't the same" {
  change = edit_between("fis | f", "fis | f")
  risk = Risk { kind: :lapsed, source: 0, misread: :sharp }
  kind = each(RiskKind.all)
  expect change.spares_risk(risk, Risk { ..risk, kind }) == (kind == :lapsed)
}

test "decisions follow their notes past added and removed bars" {
  expect outcome("c | fis | f | d", "e e | a | c | fis | f") == [(5, kept)]
}

test "the impact counts what's kept, reopened and dropped" {
  change = edit_between("fis gis ais cis dis | f g a c d", "fes gis ais cis dis | f gis e c d")
  expect change.impact(all_added(change.before)) == Impact { kept: 2, reopened: [5], dropped: 2 }
}

test "a decision that's already reopened keeps its old verdict, and isn't counted again" {
  change = edit_between("fis gis | f g", "c | fes gis | f g")
  decisions: List<Decision> = [:open, :open, :reopened(:bracket), :reopened(:omit)]
  expect change.apply(decisions).decisions[3..] == decisions[2..]
  expect change.impact(decisions) == Impact { kept: 0, reopened: [], dropped: 0 }
}

// With so few names, most bars are alike and most notes affect each other.
const names: List<Text> = ["f", "fis", "f'", "fis'", "g", "gis"]
type Name = Int where 0 <= it < 6

fn two_to_a_bar(tune: [Name]) -> Text {
  tune.chunks(2).map(bar => bar.map(name => names[name]).join(" ")).join(" | ")
}

// Each spot's verdict goes by its bar and its place there, so a swap between two spots shows.
fn with_verdicts(music: Music, verdicts: [Verdict]) -> List<Decision> {
  var review = Review(music)
  for at in review.queue() {
    place = music.notes[..at].count(note => note.bar == music.notes[at].bar)
    review.decide(at, :settled(verdicts[2 * music.notes[at].bar + place]))
  }

  review.decisions
}

test "retyping one note touches no decision before it, far from it or on another letter" (
  tune: [Name; 12],
  name: Name,
  verdicts: [Verdict; 12],
) {
  for changed in 0..tune.size {
    var retyped = tune
    retyped[changed] = name
    change = edit_between(two_to_a_bar(tune), two_to_a_bar(retyped))
    before = with_verdicts(change.before, verdicts)
    after = change.apply(before).decisions
    letters = [names[name][0], names[tune[changed]][0]]
    for at in 0..tune.size {
      is_in_reach = at >= changed and at / 2 <= changed / 2 + 1 and letters.has(names[tune[at]][0])
      expect is_in_reach or after[at] == before[at]
    }

    expect name == tune[changed] or after[changed] is not :settled(_)
  }
}

test "removing or adding one note touches no decision beyond its bar and the next" (
  tune: [Name; 12],
  verdicts: [Verdict; 12],
) {
  for removed in 0..tune.size {
    bar = removed / 2
    survivor = names[tune[removed ^ 1]]
    shorter = "{two_to_a_bar(tune[..2 * bar])} | {survivor} | {two_to_a_bar(tune[2 * bar + 2..])}"
    for change in [
      edit_between(two_to_a_bar(tune), shorter),
      edit_between(shorter, two_to_a_bar(tune)),
    ] {
      decisions = change.apply(with_verdicts(change.before, verdicts)).decisions
      for at, untouched in with_verdicts(change.after, verdicts) {
        expect bar <= change.after.notes[at].bar <= bar + 1 or decisions[at] == untouched
      }
    }
  }
}

test "changing the repeat signs reopens just the decisions whose risks have changed" {
  expect outcome("fis | f gis | g fis", "fis |: f gis | g fis :|") == [(1, reopened), (3, kept)]
  expect outcome("f gis | g | fis :| d", "f gis | g | fis | d :|") == [(0, reopened), (2, kept)]
  expect outcome("cis | c gis | g", "cis | [1 c gis :| [2 g") == [(1, kept), (3, reopened)]
}

test "a risk that comes through another jump, or on another pass, is the same risk" {
  expect outcome("cis | [1 d :| [2 c", "cis | c") == [(1, kept)]
  expect outcome("key: G-Dur\ng |\nkey: C-Dur\nf", "key: G-Dur\ng |\nkey: C-Dur\n|: f :|")
    == [(1, kept)]
}

test "a tie into a section reopens a decision just if it changes the risks" {
  (tied, untied) = ("g~ |: g | gis :|", "g |: g | gis :|")
  expect outcome(untied, tied) == [(1, kept)] and outcome(tied, untied) == [(1, kept)]
  expect outcome(
    "key: G-Dur\nf |\nkey: C-Dur\n|: f f :|",
    "key: G-Dur\nf~ |\nkey: C-Dur\n|: f f :|",
  ) == [(1, reopened), (2, :open)]
}

test "a |: under a tie drops the verdict of a note that then needs its sign" {
  expect outcome("fis~ | fis | g", "fis~ |: fis | g :|").is_empty()
}

test "editing a cause that's printed later reopens the decision before it" {
  expect outcome("f4 | g | fis :|", "f4 | g | fis2 :|") == [(0, reopened)]
}
