# Courtesy Accidental Review

A page for music engravers. Type a part, and it queues the notes that a player might misread,
draws each on a staff, and asks whether it should have a reminder sharp, flat or natural. It has no
server, and keeps your work in the browser.

It's written in Stet, whose pages are experimental. It has been tried only in Chromium.

    stet run --watch    # serves it on this computer, and prints the address
    stet release        # writes the site to site/dist

## Using it

It opens on a sample Ländler. The Part menu starts your own, or saves a review to a file.

1. **Notes.** Name each note as it sounds, and the page works out the signs. Before you apply an
   edit, it says which verdicts that will reopen.

       title: Ländler
       key: G-Dur
       time: 3/4
       d'8 g' h' d'' cis'' d'' | c''4 a' fis'~ | fis'2 r4 |

   Middle C is `c'`, and a length holds until the next one. Names are German, so `b` is B flat.
   Begin with `names: english` to write `f#`, `bb` and `key: G major`. A `%` begins a comment, except
   after `title:`, where all the rest of the line is the title.
2. **Review.** Add the reminder (A), bracket it (B) or leave it out (L), and then extend that to
   parallel passages (E). The note that causes the risk is shown in blue. You can listen to a spot
   as it's written or as it might be misread, and click any other note to give it a reminder.
3. **Marked part.** See the result with its inconsistent choices. Print both, or download the part
   as MusicXML or LilyPond.

## Repeat signs

    |: g'4 | c''4 h' a' | [1 g'2 :| [2 g'2 |: c''4 | h'2. | g'2 :|

- **Typing.** `|:` begins a section that's played twice, `:|` ends it, and `:|:` does both. Each is
  also a bar line. A first section with no `|:` begins with the part. `[1` at the start of a bar
  begins a first ending, which runs to the `:|` and is skipped the second time. `[2` must then mark
  the next bar.
- **These are errors:** a section that's empty, unclosed or inside another, or a later one with no
  `|:`; an ending that's in mid-bar, lacks its partner, or is on a section's first bar; a first
  ending with any bar whose key, clef or time differs from the bar before; and a tie over `:|` or
  `:|:`.
- **A tie over `|:`** joins the note just before it to the one that opens the section, even in a split
  bar, after a second ending, or at a new key, clef or time. That note is held the first time and
  struck after the jump back, and listening plays it so. It counts as struck when parallels are sought.
  It has an ordinary tie everywhere, except on a spot's staff that shows the jump back.
- **A tie into a first ending** also holds the second ending's first note, if that opens its bar at
  the same pitch. A half tie is drawn there.
- **A split bar** is two short bars that are played in a row across a repeat sign, and together fill
  one bar. They get no warning. If they're also neighbors on paper, they share a number, and the
  beats count on. Other bars are numbered in printed order.
- **Needed signs go by the paper.** Players differ on whether an accidental outlasts a repeat sign in
  mid-bar. So where the halves are neighbors on paper, the second half's first note on a line or space
  also needs its sign if the first half's last note there had another accidental, unless a new key
  begins between them.
- **Risks and parallels go by the playing order,** as if the part were written out, with each split
  bar as one bar. Every bar keeps its printed key, so going back can be a key change. A second ending
  follows the bar before the first ending.
- **A note has the risks of both passes,** each listed once. It has one verdict, and one place in the
  queue, in printed order. A risk that comes only through a jump says so. The spot's staff shows the
  bar that's jumped from, with the cause in blue, and listening follows that jump.
- **Two notes are parallel** if any playing of one is parallel to any playing of the other, so two
  endings can be. A note is never offered to itself.
- **Changing the repeats is an edit like any other,** and reopens just the decisions whose risks have
  changed.
- **Every staff, the printout and both downloads** show the repeat signs and numbered brackets, and
  don't write the repeats out. The second bracket covers one bar. Where a line begins with a new key,
  clef or time, that's announced at the end of the line before, with or without repeats. The naturals
  that cancel the old key are printed only there.

Where the tickets were silent:

- A note that's tied into a section needs its sign if it's outside the key, since it would otherwise be
  misread after the jump back. That sign then holds for the rest of the bar, as any struck note's does.
- A short section's bars are drawn once on a spot's staff, in printed order. That counts as showing the
  jump back if one of the spot's risks comes through it.
- A spot's staff that begins at a key change keeps the naturals, since no line before announces them.
- Both halves of a split bar have the same time. Skipping a first ending never makes a split bar,
  since an ending can't be in mid-bar. A short first bar that its neighbor fills is bar 1, and not an
  upbeat.
- Between two halves, only a new signature counts as a new key. A change from G major to E minor
  doesn't show on the paper, so the sign is still needed.
- A jump ends every accidental, even in a split bar. So an upbeat that clashes with the end of its
  section doesn't need a sign, but is queued as a lapsed one.
- A note that's risky on either pass counts as risky when it's matched with others.
- A risk comes only through a jump if a player who read straight on wouldn't meet it. If each pass has
  a risk that the other lacks, the spot shows a staff for each, and listening plays the second.
- If a key changes at a jump, and its first note comes several bars later, the staff leaves a gap for
  the bars between. Listening plays them all.

## Its rules, and what's proved

The proofs begin with a list of notes, and end with the signs to print. What they're judged against is
in `player.stet`, `risky.stet` and `dependence.stet`, in site/src/rules. Two things that they rest on
are only tested:

- **Reading the text,** which gives each note its pitch, bar, key and tie, and finds the repeat signs,
  endings and split bars.
- **Which tied notes count as never struck.** Such a note needs no sign, so its tie can be queued as a
  risk, and it's parallel only to others like it. The rule on pitch doesn't rest on this.

**No verdict changes a note's pitch.** It's proved, for any notes and any verdicts, that a player who
goes by the signature, ties and printed signs reads each note at its pitch. That's so whether or not
they carry signs across a split bar, and whether they hold a section's first note or strike it after
the jump back. Which notes a signature alters, and which note a tie leads to, are proved too.

**A needed sign can't be left out.** It's proved that such a sign is printed, with no brackets, and
that no review holds a verdict on it, even a saved one. Every other note gets what its verdict says.
It's also proved that a struck note needs its sign only if a player could misread it without one.

**Repeats are followed as they're written.** It's proved that the playing order leaves out no bar, and
jumps only back from a `:|` or over a first ending. That it takes every repeat, lands on the right bar
and has the right notes in each bar is only tested, against a player who plays generated dances through.

**No tie is played back through a repeat sign.** It's proved that, when risks are sought, a note is
held just when it follows the one that it's tied from, and never where a jump back lands. Refusing a
tie over `:|` is only tested. So is the rule that a tied note always follows that one, except on the
jump back.

**Every risky note is queued.** Given the playing order, it's proved that the page finds just the four
risks below, on either pass, and lists each once with its likely misreading. A note that needs its sign
has no risk, and one that's being held has only its tie's. It's proved that any note that's blamed was
played before, and that the queue has just the notes with a risk or a decision, in printed order.

**An edit reopens the decisions that depended on it, and no others.** A decision depends on its
note's pitch and length, on the kind and likely misreading of each of its risks, and on the pitch and
length of the notes that cause them. Which pass or jump brings a risk doesn't count. It's proved that a
decision is kept if none of those has changed, and is otherwise reopened, apart from the cases below
where it's dropped. It's also proved that a new note has no decision, and that the editor lists just
the verdicts that would be reopened.

Those proofs take as given which note was which before the edit. In general that's a guess from the two
texts, and can be wrong (see Limits). It's only tested, with examples and with generated edits of music
that repeats. Those leave out edits that can fairly be read in two ways, which `several_edits.tests`
names.

**Transposing notes where they stand, by one interval, never gives a verdict to another note.** It's
proved that, if the bars, lengths and rests are as they were, each note is taken for the one that stood
in its place. That the editor goes by that answer is only tested.

**A verdict is offered to every parallel passage.** Parallel notes are gathered into sets, and finding
them is only tested, against a plain model. It's proved that each note's parallels are just the rest of
its set. It's also proved that no set has a note that needs its sign, or mixes risky notes with safe
ones, safe notes of two pitches, or notes that are never struck with ones that are.

**Inconsistent choices are listed.** Given those sets, it's proved that a set is listed just when two
of its notes have different choices, and neither is still waiting in the queue.

**A saved file loses neither a verdict nor typed text.** It's proved that the part, its decisions and
any unapplied text read back from a file as they were written. Handing those to the file, and putting
them back on the page, are only tested.

**Every triplet note is in just one triplet,** and no plain note is in any. That's proved of the list
that the staff and both downloads share. Where each triplet ends is only tested, against a plain model.

**The staff and the downloads are only tested.** Generated parts and dances are given verdicts, and each
download is read back. It has to show the same notes, signs, ties, triplets, clefs, keys, times, repeat
signs and endings. The staff has to have the same heads, signs and triplets, and each tie has to reach
both of its notes. The readers are the tests' own: the files haven't been opened in a notation program,
which may add signs by its own rules.

The rest of the page is only tested too: its words and counts, offering and extending a verdict, saving
in the browser, undo, the controls and the tones to play. The sound, the printout and the shapes of the
symbols aren't tested. That no note is played more than twice is checked whenever a part is read.

## Where the brief was silent

- **There are four risks:** a line or space that had another accidental in the bar before; a note
  outside the key that's tied over a bar line; a letter that last had another accidental in another
  octave, in this bar or the one before; and the first note of each letter that a new key changes.
  A key counts even if the player only rests in it.
- **A sign holds in its own octave only.** After a note outside the key is tied into a bar, the next
  note on its line always needs a sign. Otherwise a reminder on the tie would change its pitch.
  A tie over `|:` is the exception, since its note's sign is always printed.
- **Two notes are parallel** if the music round them has the same rhythm, intervals and bar lines,
  transposed or not, in any of three ways:
  - *The same passage.* Their bars are alike. A bar of under three notes is compared along with up
    to two bars before it.
  - *The same surroundings.* They have the same place in two like runs of up to three whole bars,
    with at least three notes in each. The note's bar may be the first, the middle or the last.
  - *The same approach.* The music is alike from the start of the bar before, or of the bar before
    that, up to and including the note, and that stretch has at least three notes. The note's own
    length, and whatever follows it, don't count.
- **Spots that are both parallel to a third are one set** with it, for offers and for inconsistent
  choices. A note that needs its sign is in no set. A risky note is matched only with risky ones,
  and a safe one only at its own pitch. A note that's held by a tie whenever it's played is matched
  only with other such notes. Apart from that, the kinds of risk may differ within a set.
- **A verdict is offered to the rest of its set,** and goes nowhere until you extend it. A spot
  that already has another verdict is offered, but isn't ticked for you.
- **Choices are inconsistent** if parallel spots have different verdicts. They're listed, and allowed.
  A note that was never queued counts as left out. Each such set is counted once, as one spot.
- **An open or reopened spot is printed with no reminder.**
- **An edit drops a verdict** if its note is deleted, now needs its sign, or has become another note
  that isn't risky. If just the risk has gone, the spot is reopened for you to confirm.
- **Transposed notes keep their places.** Suppose that the new text has the same bars, lengths and rests
  as the old, and every note whose letter or octave has changed has moved the same number of steps in
  the same direction. Then each note is the one that stood in its place, whatever has happened to
  accidentals, ties, keys, clefs, line breaks, times or repeat signs. Its decision is kept, reopened or
  dropped by the usual rules.
- **Any other edit is taken to be the simplest one** that turns the old text into the new. Among like
  bars, several changes can give the same text as a simpler edit, and a verdict may then go to a twin of
  its note. That's likelier if some 500 bars are added or removed along with another change, since
  what lies between the two is then traced by its pitches alone. To be safe, apply one at a time.
- **Changing a length** also edits the notes that take their length from it. If you delete one of two
  neighboring bars with the same notes, ties, key, clef, time and repeat signs, the first one's
  verdicts stay. A passage that's moved counts as new.
- **A part is one voice,** with no chords or grace notes, and at most 64 notes and rests to a bar. The
  key, clef and time change only at bar lines, and tied notes are spelled alike. A bar of the wrong
  length is only a warning.
- **A tie across a change of clef is drawn in two halves,** each at its own note's height, as it is at the
  end of a line.
- **A triplet ends at the earliest of these:** its third note, if all three have the same length; a note,
  other than its first, that ends on a beat; and the last note before a plain length or the bar's end.
  Rests count as notes. A beat here is a quarter, or the time's unit if that's shorter. Beats count from
  the bar line, but back from the end of the part's upbeat, and on through halves that share a number.
  The staff has one 3 for each triplet, and both downloads mark where it begins and ends.
- **A saved file also holds any text that hasn't been applied,** mistakes and all. Opening it restores
  the review, and shows the Notes screen with that text, still unapplied.
- **Undoing New part, a sample or an opened file** brings back the part, its verdicts and the editor's
  text as they were just before, even if only the text was replaced. Redo brings back the other part,
  with the editor's text as it was at the Undo. Undoing anything else leaves unapplied text alone.
- **Tabs share one part.** A tab that has missed another's save refuses its next change, says so, and
  shows the newer work. If there's no room to save an applied edit, it comes back as a draft after a
  reload.

## Limits

- **Which note was which is a guess from the two texts.** Delete the first of two identical lines,
  and the second gets the first one's verdicts in place of its own. Move a passage, and its verdicts
  are dropped. The editor counts what's dropped, and Undo brings it back.
- **Apply a transposition by itself.** If the same edit moves a note by another interval, or changes a
  length, a rest or a bar line, it's all a guess again, and verdicts may be dropped or go to other notes.
  And an edit that only looks like a transposition counts as one. Drop the first bar of `c d | d e | e f`
  and append `f g`, and the verdicts stay in their places, and don't follow their bars.
- **An extended verdict doesn't depend on the passage that it came from,** so it stays when that
  passage is edited.
- **The typing doesn't show where a triplet ends,** so the rule can't be overruled. It divides
  `c4t d8t c4t d8t` in two even if one triplet was meant, and may misjudge one of mixed lengths that
  begins or ends off the beat. No triplet crosses a bar line.
- **Some ties are refused.** None may cross `:|` or `:|:`, so none leads out of a section, or from its
  end back to its start. A tie can't lead into a second ending unless it also leads into the first.
- **A section is played just twice.** There are no third passes or endings, da capo or segno.
- **Undo goes back 200 steps,** and forgets them at a reload or when another tab changes the part. A
  verdict or an applied edit after an Undo leaves nothing to redo.
- **A crash of the browser may lose the last minute** of your work.

## The code

In site/src, `rules/` has the music and the claims, `text/` reads and writes it, `staff/` lays it
out, and `ui/` has the views. `desk.stet` holds the review's state, and `draft.stet` the editor's.
Check it with `stet prove --thorough` and `stet test --thorough --scripts`, which needs Chromium.

It uses Stet's look, code field, undo, tabs, menus, dialogs, toasts, tooltips, shortcuts, uploads and
icons. It leaves out extra/data_table, since the queue is a list that has to stay in printed order;
extra/panes, since the columns stack on a phone; and extra/diff_view, since an edit's effect is
clearer on the staff than as changed text.
