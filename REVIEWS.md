# Reviews

## 2027-01-08, after "A tie into a repeated section"

Two bugs, both in how the staff is drawn. I found no wrong sign, missed risk or panic.

**Tried in Chromium:** ties into sections and endings, the refused ties, undo, replacing a part and
getting it back, saved files (cut short, empty, with unapplied text), two tabs, full storage, keys
pressed behind dialogs, a printout as PDF, and 3,000 bars (each step under 3 s, but 9 s to paste over
all of them). **Tried through a throwaway caller:** 20,000 dances with ties, endings and key changes
against my own model of the risks, 100,000 jumbles of signs, and 76,000 edits of 19 kinds. I heard no
sound, and had no notation program to open the downloads in.

### Bugs

1. **A tie across a change of clef doesn't reach its second note.**

       time: 3/4
       clef: bass
       g4 a c'~ |
       clef: treble
       |: c'4 d' e' | f'2. :|

   The tie should join the two `c'`. The ticket allows it at a change of clef, and says that the staff
   and the printout show an ordinary tie. In both, it stays level with the first note, and ends in the
   air above the staff, six spaces from the second note, which is below the staff. That note looks
   untied, so a player would strike it. From bass to tenor (`a~`) the tie misses by two spaces. It also
   misses at a plain bar line, as with `g'~` from alto to treble.

2. **A triplet that begins with a dotted note is drawn as two triplets.**

       time: 2/4
       c''8.t h'16t c''8t g'4 |

   The three beamed notes are one triplet that fills one beat, so they should have one 3. The marked
   part and the printout have two: one over the dotted eighth alone, and one over the other two notes.
   `c''8t h'8.t a'16t` rightly gets one.

### For the owner to decide

README.md names these gaps. I tried each, and each could cost an engraver work. Below, A is the line
`g'4 a' cis'' | c''4 h' a' |`, in 3/4.

- **A verdict can move to a twin with no warning.** Type A twice, add bar 2's reminder and bracket bar
  4's. In one edit, make the last note `g'` and append another A. The editor says "keeps 2 verdicts and
  reopens none", but bar 4 is now open, and the new bar 6 is bracketed. Likewise, 600 bars of a
  variation that are pasted before their theme are taken for the theme, if the last note is corrected
  in the same edit. Should the editor say when it had to guess?
- **Deleting the first of two identical lines keeps the wrong verdicts.** With the same two lines,
  delete the first. The bracketed note is now "added". The editor says only that one verdict is dropped.
- **Swapping two lines drops the verdicts of one.** The editor does count them first.
- **Undo doesn't bring back unapplied text.** Type more bars, don't apply them, and choose New part,
  Replace and then Undo. The old part returns without those bars. The question before Replace says to
  save the part, but doesn't mention the text.
- **A crash loses recent verdicts.** I killed the browser a second after giving four, and all were gone.
- **The downloads have never been opened in a notation program.** Look at triplets first. Nine triplet
  eighths in a bar have three 3s on the page, but are one `\tuplet 3/2` in the LilyPond file.

### What's proved

The claims about needed signs, risks and parallels share `is_never_struck` with the code, and no claim
says what it must answer. With its body changed to `false` in a scratch copy, all 69 claims were still
proved, though `cis~ | cis` then got a needed sign and no tie risk. Tests do catch that slip. README.md
now says that this part is only tested.

## 2027-01-08, a second look at the same code

One new bug, in what an edit does to the verdicts, and a wider case of bug 2 above. I found no wrong
sign, wrong tone or panic.

**Tried in Chromium, with real key and mouse events:** 680 edits of whole passages (transposed, moved by
an octave, retyped, turned into rests or given half their lengths, and one note replaced throughout);
the pitches and start times of both kinds of listening, through jumps, endings and ties; double clicks,
held keys, Caps Lock, dead keys and keys in an open menu; fast typing with a second window open, and in
1,000 bars (0.1 s a key); a queue of 360 spots; printing in dark mode and from a phone; odd titles in
both downloads; mixed rhythms and seven-sign keys on the staff; and 4,300 random steps. In those edits,
no verdict changed unless its own bar or the one before was touched. I still had no notation program.

### Bugs

1. **Transposing a passage drops verdicts that should be reopened, and reopens others on the wrong note.**
   Apply this, add the reminder in bar 2, and bracket the one in bar 3:

       time: 3/4
       e'4 fis' g' | f'4 gis' a' | g'2. |

   Then put it up a tone, as for a clarinet:

       time: 3/4
       key: D-Dur
       fis'4 gis' a' | g'4 ais' h' | a'2. |

   Both spots should be reopened, each with its own old verdict. Each note was edited where it stands
   and is still risky, and README.md drops a verdict only if its note is deleted, needs its sign or is
   no longer risky. The page reopens one and drops one. Bar 3 is plain open, and bar 2 says "The
   reminder was bracketed", though it was added.

   Correcting an octave does it too. Decide all 15 spots of the Ländler, and lower its last three lines
   by an octave. Their six spots should be reopened, as they are if just one line is lowered. Instead
   all six are plain open, and the `fis'` of bar 21, which has no risk and never had a verdict, is
   queued as reopened. With the whole Ländler up a tone, 12 of the 15 verdicts are dropped.

   README.md does call the tracing a guess, but warns only of twins, moved passages and some 500
   added bars. The three bars above have none of those. The editor counts what it will drop.

2. **A triplet needs no dot to be drawn as two.** This widens bug 2 above, so a cure for dots alone
   would miss it.

       time: 2/4
       c''8t d''16t e''16t f''8t g'4 |

   The four beamed notes are one triplet that fills one beat, so they should have one 3. The marked
   part has two, one over each pair.

### For the owner to decide

- **Correcting an octave can move a verdict to a twin, with no warning.** In 3/4, type
  `g'4 a' cis'' | c''4 h' a' |`, and a second line with the same an octave higher. Bracket bar 2 alone,
  and then lower both lines by an octave. The editor says "keeps 1 verdict and reopens none", but the
  bracket is now printed in bar 4, and bar 2 is open. This is README.md's gap about twins, reached by
  one change and not several.
- **Undo after opening a file leaves that file's unapplied text in the editor,** as README.md says. It
  then stands as an edit to your own part, and applying it drops your verdicts. The editor counts them.
- **The printout follows the window's width.** From a phone, the Ländler gets two bars to a line and
  takes two A4 sheets, where a wide window prints it on half of one.
- **With unapplied text, the player's sheet is headed** "You've changed the notes, but haven't applied
  that yet." It's a fair warning, but it's on the sheet that goes on the stand.
