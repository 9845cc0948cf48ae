// The engraver's decisions.
import json { Json }
import ./music { Music }
import ./player
import ./risks { Risk, RiskKind, risks_at }
import ./signs { Printed, Verdict, engrave, needs_sign }

// A reopened decision remembers its old verdict, but no longer prints it.
pub type Decision = open | reopened(Verdict) | settled(Verdict)
Decision is Json

pub fn Decision.verdict(self) -> Verdict? {
  if self is :settled(verdict) { verdict } else { none }
}

// There's a decision for each note, since any note that needs no sign can be given a reminder.
pub type Review { pub readonly music: Music, pub readonly decisions: List<Decision> }
  claim @decisions.size == @music.notes.size
  // There's never a verdict on a sign that's needed.
  claim every at in 0..@music.notes.size {
    if needs_sign(@music.notes, at) { @decisions[at] == :open }
  }

pub fn Review.new(music: Music) -> Review { Review.restore(music, []) }

// Takes decisions from outside, such as saved ones, and ignores any that can't apply.
pub fn Review.restore(music: Music, given: [Decision]) -> Review {
  claim identical(result.music, music)
  claim every at in 0..music.notes.size {
    if at >= given.size {
      result.decisions[at] == :open
    } else {
      result.decisions[at] == given[at] or needs_sign(music.notes, at)
    }
  }

  decisions = List.filled_by(music.notes.size, at => {
    if at < given.size and not needs_sign(music.notes, at) { given[at] } else { Decision.open }
  })

  Review { music, decisions }
}

// Returns false if there's no such note, or if its sign is needed.
pub fn Review.decide(edit self, at: Size, decision: Decision) -> ignorable Bool {
  claim result == (at < @music.notes.size and not needs_sign(@music.notes, at))
  claim identical(@music, old @music)
  claim every other in 0..@music.notes.size {
    @decisions[other] == (if result and other == at { decision } else { old @decisions[other] })
  }

  if at >= @music.notes.size or needs_sign(@music.notes, at) { return false }
  @decisions[at] = decision
  true
}

pub fn Review.risks(self, at: Size) -> List<Risk> {
  require at < @music.notes.size

  risks_at(@music, at)
}

// The notes that are risky, and any others that have been given a verdict.
pub fn Review.queue(self) -> List<Size> {
  claim every at in 0..@music.notes.size {
    result.has(at) == (@decisions[at] != :open or not risks_at(@music, at).is_empty())
  }

  // They come in printed order, and the engraver is never asked about a sign that's needed.
  claim every index in 1..result.size { result[index - 1] < result[index] }
  claim every at in result { at < @music.notes.size and not needs_sign(@music.notes, at) }

  var spots = List<Size>()
  for at, decision in @decisions {
    if decision != :open or not @risks(at).is_empty() { spots.push(at) }
  }

  spots
}

// A note's decision, as it counts against its parallels. One that isn't queued will never be asked
// about, so it stands as left out.
pub fn Review.standing(self, at: Size) -> Decision {
  require at < @music.notes.size
  claim result == (if @queue().has(at) { @decisions[at] } else { Decision.settled(:omit) })

  if @decisions[at] == :open and @risks(at).is_empty() { :settled(:omit) } else { @decisions[at] }
}

// The next spot that has no verdict, going round to the start if need be.
pub fn Review.next_open(self, after: Int) -> Size? {
  waiting = @queue().filter(at => @decisions[at] is not :settled(_))
  waiting.first_where(at => at > after) else try waiting.first()
}

pub fn Review.count(self, kind: RiskKind, verdict: Verdict) -> Int {
  @queue()
    .count(at => @decisions[at] == :settled(verdict) and @risks(at).any(risk => risk.kind == kind))
}

// The marked part. A note with no verdict gets no reminder.
pub fn Review.printed(self) -> List<Printed> {
  claim result.size == @music.notes.size
  claim every at, note in @music.notes {
    result[at].step == note.pitch.step and player.always_reads(result, at, note.pitch.accidental)
  }

  claim every at, decision in @decisions {
    (result[at].sign is not none)
        == (needs_sign(@music.notes, at) or decision is :settled(:add | :bracket))
      and result[at].is_bracketed == (decision == :settled(:bracket))
  }

  engrave(@music.notes, @decisions.map(decision => decision.verdict() else :omit))
}
