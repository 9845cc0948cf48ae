# Courtesy Accidental Review

A sharp or flat lapses at the bar line, so engravers add reminders where a player might hesitate. This
page helps you to decide where. You type a part, and it queues the notes that a player might misread.
You give each of these *spots* a *verdict*, which is to add a reminder, bracket it or leave it out.
Then you print or download the marked part.

The page has no server, and keeps your work in the browser. To start it, run the first of these
commands in this folder:

    stet run --watch    # serves it on this computer, and prints the address
    stet release        # writes the site to site/dist, for a web host

## The four risks

A note whose sign is needed for its pitch always has that sign printed. Any other note is queued if it
has one of these risks.

| Risk | When a note has it | Example, where the last note is at risk |
|-|-|-|
| Lapsed sign | Its line or space had another accidental in the bar before. | `fis \| f` |
| Tie across the bar | It's outside the key, and is tied over a bar line. | `fis~ \| fis` |
| Octave clash | Its letter last had another accidental in another octave, in this bar or the one before. | `fis f'` |
| Key change | It's the first note of a letter that a new key changes. | The first `fis` after a change from C major to G major |

## A first part

1. The page opens on a sample Ländler. Choose **New part** from the **Part** menu, and replace the
   editor's text with the lines below. The staff beside it shows seven bars, with a sharp in bars 1, 5
   and 6.

       title: Little waltz
       time: 3/4
       g'4 a' cis'' | c''4 h' a' |
       d'2. | g'2. |
       g'4 a' cis'' | c''4 h' gis' | g'2. |

2. Press **Apply and review**. The queue has three lapsed signs, on the first beats of bars 2, 6 and 7.
   The first is drawn on a staff, with the cis″ that causes it in blue. The page explains, "Bar 1 had
   cis″. That ended at the bar line, so this is c″."
3. Press **Bracket it**. The note gets a natural in brackets. Bar 6 is approached in the same way, so
   the page asks, "It's bracketed here. The same in the parallel passages?"
4. Press **Extend to 1 passage**. Bar 6 is bracketed too, and the page moves on to the g′ of bar 7.
5. Press **Add reminder**. The page says, "Every spot has a verdict."
6. Press **See the marked part**. Bars 2 and 6 begin with a bracketed natural, and bar 7 with a plain
   one. Under "Inconsistent choices" it says, "No two parallel passages disagree." You can print the
   part with that list, or download it as MusicXML or LilyPond. In LilyPond, `?` brackets a sign and `!`
   prints one, so the bars are these:

       g'4 a'4 cis''!4 |
       c''?4 h'4 a'4 |
       d'2. |
       g'2. |
       g'4 a'4 cis''!4 |
       c''?4 h'4 gis'!4 |
       g'!2. |

On the keyboard, A, B and L give the three verdicts, and E extends one. Help lists the other shortcuts.

## The rules

### Typing

- Name each note as it sounds, and the page works out the signs. Names are German, so `b` is B flat
  and a key is written `key: G-Dur`. Begin with `names: english` to write `f#`, `bb` and `key: G major`.
- Middle C is `c'`, and `r` is a rest. A length, such as `4`, `4.` or the triplet's `8t`, holds until
  the next one. A `~` ties a note to the next, which has to be spelled alike.
- `key:`, `clef:` and `time:` each go on a line of their own, and change only at bar lines.
- A `%` begins a comment, except after `title:`, where all the rest of the line is the title.
- A text with an error can't be applied. A bar of the wrong length is only a warning.

### Repeat signs

    |: g'4 | c''4 h' a' | [1 g'2 :| [2 g'2 |: c''4 | h'2. | g'2 :|

- `|:` begins a *section* that's played twice, `:|` ends it, and `:|:` does both. Each is also a bar
  line. A first section with no `|:` begins with the part. It's an error if a later one has no `|:`, or
  if a section is empty, unclosed or inside another.
- `[1` begins a first ending, which runs to the `:|` and is skipped the second time. `[2` must then mark
  the next bar. It's an error if an ending is in mid-bar, lacks its partner or is on a section's first
  bar. It's also one if any bar of a first ending has another key, clef or time than the bar before.
- Going back to the start of a section and skipping a first ending are both *jumps*.
- A tie over `|:` joins the note just before it to the one that opens the section, even in a split bar,
  after a second ending, or at a new key, clef or time. The second note is held the first time, and
  struck after the jump back.
- A tie into a first ending also holds the second ending's first note, if that opens its bar at the same
  pitch.
- A *split bar* is two short bars in the same time that are played in a row across a repeat sign, and
  together fill one bar. They get no warning. Skipping a first ending never makes one.
- Bars are numbered in printed order. Halves that are neighbors on paper share a number, and the beats
  count on through them. So a short first bar that its neighbor fills is bar 1, and not an upbeat.

### Needed signs

Whether a sign is needed goes by the paper. No verdict can remove or bracket such a sign, and no verdict
changes a note's pitch.

- A sign holds until the bar line, in its own octave only.
- A note that's held by a tie whenever it's played is *never struck*, and needs no sign.
- After a note outside the key is tied into a bar, the next note on its line or space always needs a
  sign. Otherwise a reminder on the tie would change its pitch.
- A note that's tied over `|:` is the exception. If it's outside the key, it needs its own sign for the
  jump back, and that sign then holds for the rest of the bar.
- Players differ on whether an accidental outlasts a repeat sign in mid-bar. So where a split bar's
  halves are neighbors on paper, the second half's first note on a line or space also needs its sign if
  the first half's last note there had another accidental. A new signature between the halves ends
  that. A change from G major to E minor doesn't, since it doesn't show on the paper.
- A jump ends every accidental, even in a split bar. So an upbeat whose accidental differs from the end
  of its section needs no sign for that, but is queued as a lapsed one.

### Finding the risks

- Risks and parallels go by the playing order, as if the part were written out, with each split bar as
  one bar. A second ending therefore follows the bar before the first ending. Every bar keeps its
  printed key, so going back can be a key change. A key counts even if the player only rests in it.
- A note that needs its sign has no risk, and one that's being held has only its tie's.
- A note has the risks of both passes, each listed once. It has one verdict, and one place in the queue,
  which is in printed order.
- If a player who read straight on wouldn't meet a risk, the page says that it comes only through a jump.

### Reviewing a spot

- The note that causes a risk is shown in blue. You can listen to a spot as it's written or as it might
  be misread, and click any other note to give it a reminder.
- If a risk comes through a jump, the spot's staff shows the bar that's jumped from, and listening
  follows that jump. If each pass has a risk that the other lacks, there's a staff for each, and
  listening plays the second.
- If a key changes at a jump, and its first note comes several bars later, the staff leaves a gap for
  the bars between. Listening plays them all.
- A short section's bars are drawn once, in printed order. That counts as showing the jump back if one of
  the spot's risks comes through it.
- A tie over `|:` is an ordinary tie on every staff, except a spot's staff that shows the jump back.
  Listening holds the note the first time, and strikes it the second.

### Parallel passages

Two notes are *parallel* if the music round them has the same rhythm, intervals and bar lines, transposed
or not, in any of three ways.

- **They're in the same passage** if their bars are alike. A bar of under three notes is compared along
  with up to two bars before it.
- **They have the same surroundings** if they have the same place in two like runs of up to three whole
  bars, with at least three notes in each. The note's bar may be the first, the middle or the last.
- **They have the same approach** if the music is alike from the start of the bar before, or of the bar
  before that, up to and including the note, and that stretch has at least three notes. The note's own
  length, and whatever follows it, don't count.

It's enough that any playing of one note is parallel to any playing of the other, so two endings can be.
Notes that are both parallel to a third are one *set* with it.

- A note that needs its sign is in no set.
- A note that's risky on either pass is matched only with risky ones, whatever the kinds of risk. A safe
  note is matched only with safe ones at its own pitch.
- A note that's never struck is matched only with other such notes. One that's tied over `|:` counts
  as struck.
- A verdict is offered to the rest of its note's set, and goes nowhere until you extend it. A spot that
  already has another verdict is offered, but isn't ticked for you.
- Choices are *inconsistent* if two notes of a set have different verdicts. A note that was never queued
  counts as left out, and one that's still waiting doesn't count. Such choices are allowed, and each such
  set is listed and counted once, as one spot.

### Editing

Before you apply an edit, the editor says which verdicts it will reopen, and counts those that it will
keep or drop.

- A verdict depends on its note's pitch and length, on the kind and likely misreading of each of its
  risks, and on the pitch and length of the notes that cause them. Which pass or jump brings a risk
  doesn't count. The verdict is kept if none of those has changed.
- A verdict is dropped if its note is deleted, now needs its sign, or has become another note that isn't
  risky.
- Otherwise it's reopened for you to confirm, even if just the risk has gone. A new note has no verdict.
- Changing the repeat signs is an edit like any other. Changing a length also edits the notes that take
  their length from it.

To apply those rules, the page works out from the two texts which note was which.

- Transposed notes keep their places. Suppose that the new text has the same bars, lengths and rests as
  the old, and every note whose letter or octave has changed has moved the same number of steps in the
  same direction. Then each note is the one that stood in its place, whatever has happened to
  accidentals, ties, keys, clefs, line breaks, times or repeat signs.
- Any other edit is taken to be the simplest one that turns the old text into the new. If you delete one
  of two neighboring bars with the same notes, ties, key, clef, time and repeat signs, the first one's
  verdicts stay. A passage that's moved counts as new, so its verdicts are dropped.

### The staff, the printout and the downloads

- An open or reopened spot is printed with no reminder.
- Every staff, the printout and both downloads show the repeat signs and numbered brackets, and don't
  write the repeats out. The second bracket covers one bar, and a note that's held into it has a half
  tie.
- Where a line begins with a new key, clef or time, that's announced at the end of the line before. The
  naturals that cancel the old key are printed only there. A spot's staff that begins at a key change
  keeps them, since it has no line before.
- A tie across the end of a line or a change of clef is drawn in two halves, each at its own note's
  height.
- The staff has one 3 for each triplet, and both downloads mark where it begins and ends. It ends at the
  earliest of three places: its third note, if all three have the same length; a note, other than its
  first, that ends on a beat; and the last note before a plain length or the bar's end. Rests count as
  notes.
- For triplets, a beat is a quarter, or the time's unit if that's shorter. Beats count from the bar line,
  but back from the end of the part's upbeat, and on through halves that share a number.

### Saving and Undo

- The Part menu saves a review to a file, along with any text that hasn't been applied, mistakes and all.
  Opening the file restores the review, and shows the Notes screen with any such text, still unapplied.
- Undoing New part, a sample or an opened file brings back the part, its verdicts and the editor's text
  as they were just before, even if only the text was replaced. Redo brings back the other part, with the
  editor's text as it was at the Undo. Undoing anything else leaves unapplied text alone.
- Tabs share one part. A tab that has missed another's save refuses its next change, says so, and shows
  the newer work.
- If the browser has no room to save an applied edit, it comes back as unapplied text after a reload.

## What's proved, and what's only tested

The proofs begin with a list of notes, and end with the signs to print. They hold for any notes and any
verdicts, so long as the code returns an answer. Two things that they rest on are only tested. One is
reading the text, which gives each note its pitch, bar, key and tie, and finds the repeat signs, endings
and split bars. The other is which tied notes count as never struck, though the proof about pitch
doesn't rest on that.

**No verdict changes a note's pitch.** It's proved that a player who goes by the signature, ties and
printed signs reads each note at its pitch. That's so whether or not they carry signs across a split bar,
and whether they hold a section's first note or strike it after the jump back. Which notes a signature
alters, and which note a tie leads to, are proved too.

**A needed sign can't be left out.** It's proved that such a sign is printed, with no brackets, and that
no review holds a verdict on it, even a saved one. Every other note gets what its verdict says. It's also
proved that a struck note needs its sign only if a player could misread it without one.

**The playing order leaves out no bar,** and jumps only back from a `:|` or over a first ending. That
much is proved. That it takes every repeat, lands on the right bar and has the right notes in each bar is
only tested, against a player who plays generated dances through.

**No tie is played back through a repeat sign.** It's proved that, when risks are sought, a note is held
just when it follows the one that it's tied from, and never where a jump back lands. Refusing a tie over
`:|` is only tested. So is the rule that a tied note always follows that one, except on the jump back.

**Every risky note is queued.** Given the playing order, it's proved that the page finds just the four
risks, on either pass, and lists each once with its likely misreading. It's also proved that any note
that's blamed was played before, and that the queue has just the notes with a risk or a verdict, even a
reopened one, in printed order.

**An edit reopens the verdicts that depended on it, and no others.** Given which note was which, it's
proved that each verdict is kept, dropped or reopened by the rules under Editing, that a new note has
none, and that the editor's list of those to be reopened is right. Working out which note was which is
only tested, with examples and with generated edits among like bars. Those leave out edits that can
fairly be read in two ways, which `several_edits.tests` names. For a transposition, it's proved that each
note keeps its place. That the editor goes by that answer is only tested.

**A set never mixes notes that call for different treatment.** It's proved that no set has a note that
needs its sign, or mixes risky notes with safe ones, safe notes of two pitches, or notes that are never
struck with ones that are. It's also proved that each note's parallels are just the rest of its set.
Finding the parallels is only tested, against a plain model.

**Inconsistent choices are listed.** Given the sets, it's proved that one is listed just when it has such
choices, once, and with just its notes that aren't waiting.

**A saved file loses neither a verdict nor typed text.** It's proved that the part, its verdicts and any
unapplied text read back from a file as they were written. Handing those to the file, and putting them
back on the page, are only tested.

**Every triplet note is in just one triplet,** and no plain note is in any. That's proved of the list that
the staff and both downloads share. Where each triplet ends is only tested, against a plain model.

**The staff and the downloads are only tested.** Generated parts and dances are given verdicts, and each
download is read back. It has to show the same notes, signs, ties, triplets, clefs, keys, times, repeat
signs and endings. The staff has to have the same heads, signs and triplets, and each tie has to reach
both of its notes.

**The rest of the page is only tested too.** That includes its words and counts, offering and extending a
verdict, saving in the browser, Undo, the controls and the tones to play. The sound, the printout and the
shapes of the symbols aren't tested. That no note is played more than twice is checked whenever a part is
read.

## Limits

- **A part is one voice,** with no chords or grace notes, and at most 64 notes and rests to a bar.
- **A section is played just twice.** There are no third passes or endings, da capo or segno.
- **Some ties are refused.** None may cross `:|` or `:|:`, so none leads out of a section, or from its end
  back to its start. A tie can't lead into a second ending unless it also leads into the first.
- **The typing doesn't show where a triplet ends,** so the rule can't be overruled. It divides
  `c4t d8t c4t d8t` in two even if one triplet was meant, and may misjudge one of mixed lengths that
  begins or ends off the beat. No triplet crosses a bar line.
- **Which note was which is a guess.** Delete the first of two identical lines, and the second gets the
  first one's verdicts in place of its own. Among like bars, several changes can give the same text as a
  simpler edit, and a verdict may then go to a twin of its note with no warning. That's likelier if some
  500 bars are added or removed along with another change, since what lies between the two is then traced
  by its pitches alone. To be safe, apply one change at a time. Undo brings back what an edit drops.
- **A transposition has to be applied by itself.** If the same edit moves a note by another interval, or
  changes a length, a rest or a bar line, it's all a guess again. And an edit that only looks like a
  transposition counts as one. Drop the first bar of `c d | d e | e f` and append `f g`, and the verdicts
  stay in their places, and don't follow their bars.
- **An extended verdict doesn't depend on the passage that it came from,** so it stays when that passage
  is edited.
- **Undo goes back 200 steps,** and forgets them at a reload or when another tab changes the part. A
  verdict or an applied edit after an Undo leaves nothing to redo.
- **A crash of the browser may lose the last minute** of your work.
- **The printout follows the page.** A narrow window gives it short lines, and the notice about unapplied
  text is printed above the part.
- **The downloads haven't been opened in a notation program,** which may add signs by its own rules. Only
  the tests' own readers have read them.
- **The page has been tried only in Chromium.** It's written in Stet, whose pages are experimental.

## The code

Check it with `stet prove --thorough` and `stet test --thorough --scripts`, which needs Chromium. The
program is in site/src.

| Where | What's there |
|-|-|
| `app.stet`, `ui/` | The views. |
| `work.stet`, `desk.stet` | The saved work, and the review, queue and score that follow from it. |
| `draft.stet` | The editor's text, and what applying it would do. |
| `cursor.stet`, `offers.stet` | The spot that's shown, and the offers of its verdict. |
| `changes.stet` | Every change to the work. It uses `history.stet` for Undo, and `other_tabs.stet` keeps it and the draft from saving over another tab. |
| `screens.stet`, `commands.stet`, `downloads.stet`, `sound.stet`, `samples.stet` | The screen that's shown, the keys, the files to offer, the tones and the sample parts. |
| `rules/` | The music and the claims about it. Start at `signs.stet`, `risks.stet`, `parallels.stet`, `inconsistencies.stet` and `edits.stet`. |
| `text/` | Reading a part, which starts at `parse.stet`, writing the downloads and the saved file, and the sentences about a spot. |
| `staff/` | `layout.stet` breaks lines and spaces notes, and the other files draw the symbols. |
| `app.tests`, `page_tests/` | The tests that open the page, with a file for each subject and their helpers in `helpers.tests`. |
| `composer.tests`, `dances.tests` | The generators of parts for the other tests. Most of those lie beside the code that they check. |

In `rules/`, `player.stet`, `risky.stet` and `dependence.stet` are what the proofs are judged against.
They look like copies of the code on purpose, as do the other spec functions and the tests' plain models
and readers, so keep them apart from what they check.

The page uses Stet's look, code field, undo, tabs, menus, dialogs, toasts, tooltips, shortcuts, uploads
and icons. It leaves out extra/data_table, since the queue is a list that has to stay in printed order;
extra/panes, since the columns stack on a phone; and extra/diff_view, since an edit's effect is clearer
on the staff than as changed text.
