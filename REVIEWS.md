# Reviews

## 2027-01-08, after "A tie into a repeated section"

Two bugs, both in how the staff is drawn. I found no wrong sign, missed risk or panic.

**Tried in Chromium:** ties into sections and endings, the refused ties, undo, replacing a part and
getting it back, saved files (cut short, empty, with unapplied text), two tabs, full storage, keys
pressed behind dialogs, a printout as PDF, and 3,000 bars (each step under 3 s, but 9 s to paste over
all of them). **Tried through a throwaway caller:** 20,000 dances with ties, endings and key changes
against my own model of the risks, 100,000 jumbles of signs, and 76,000 edits of 19 kinds. I heard no
sound, and had no notation program to open the downloads in.

### Bugs

1. **A tie across a change of clef doesn't reach its second note.**

       time: 3/4
       clef: bass
       g4 a c'~ |
       clef: treble
       |: c'4 d' e' | f'2. :|

   The tie should join the two `c'`. The ticket allows it at a change of clef, and says that the staff
   and the printout show an ordinary tie. In both, it stays level with the first note, and ends in the
   air above the staff, six spaces from the second note, which is below the staff. That note looks
   untied, so a player would strike it. From bass to tenor (`a~`) the tie misses by two spaces. It also
   misses at a plain bar line, as with `g'~` from alto to treble.

2. **A triplet that begins with a dotted note is drawn as two triplets.**

       time: 2/4
       c''8.t h'16t c''8t g'4 |

   The three beamed notes are one triplet that fills one beat, so they should have one 3. The marked
   part and the printout have two: one over the dotted eighth alone, and one over the other two notes.
   `c''8t h'8.t a'16t` rightly gets one.

### For the owner to decide

README.md names these gaps. I tried each, and each could cost an engraver work. Below, A is the line
`g'4 a' cis'' | c''4 h' a' |`, in 3/4.

- **A verdict can move to a twin with no warning.** Type A twice, add bar 2's reminder and bracket bar
  4's. In one edit, make the last note `g'` and append another A. The editor says "keeps 2 verdicts and
  reopens none", but bar 4 is now open, and the new bar 6 is bracketed. Likewise, 600 bars of a
  variation that are pasted before their theme are taken for the theme, if the last note is corrected
  in the same edit. Should the editor say when it had to guess?
- **Deleting the first of two identical lines keeps the wrong verdicts.** With the same two lines,
  delete the first. The bracketed note is now "added". The editor says only that one verdict is dropped.
- **Swapping two lines drops the verdicts of one.** The editor does count them first.
- **Undo doesn't bring back unapplied text.** Type more bars, don't apply them, and choose New part,
  Replace and then Undo. The old part returns without those bars. The question before Replace says to
  save the part, but doesn't mention the text.
- **A crash loses recent verdicts.** I killed the browser a second after giving four, and all were gone.
- **The downloads have never been opened in a notation program.** Look at triplets first. Nine triplet
  eighths in a bar have three 3s on the page, but are one `\tuplet 3/2` in the LilyPond file.

### What's proved

The claims about needed signs, risks and parallels share `is_never_struck` with the code, and no claim
says what it must answer. With its body changed to `false` in a scratch copy, all 69 claims were still
proved, though `cis~ | cis` then got a needed sign and no tie risk. Tests do catch that slip. README.md
now says that this part is only tested.
