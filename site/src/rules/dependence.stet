// What a decision depends on, in the README's terms. This is the standard that edits.stet is proved
// against, so it calls nothing there, and must stay apart from the code that it checks.
import ./edits { Edit }
import ./risks { Risk, risks_at }
import ./signs { needs_sign }

// The note at `at` is the one that was at `was`, though it may have been edited.
pub spec fn is_same_note(change: Edit, was: Size, at: Size) -> Bool {
  was < change.before.notes.size
    and at < change.after.notes.size
    and at < change.origins.size
    and change.origins[at] == was
}

pub spec fn is_untouched(change: Edit, was: Size, at: Size) -> Bool {
  is_same_note(change, was, at)
    and change.before.notes[was].pitch == change.after.notes[at].pitch
    and change.before.notes[was].length == change.after.notes[at].length
}

// A risk of the same kind invites the same mistake, and any note that caused it still does.
pub spec fn is_same_risk(change: Edit, before: Risk, after: Risk) -> Bool {
  has_same_cause = if before.source is some(was) {
    after.source is some(at) and is_untouched(change, was, at)
  } else {
    after.source is none
  }

  before.kind == after.kind and before.misread == after.misread and has_same_cause
}

// The note is untouched, and has neither lost a risk nor gained one.
pub spec fn is_undisturbed(change: Edit, was: Size, at: Size) -> Bool {
  if not is_untouched(change, was, at) { return false }
  old_risks = risks_at(change.before, was)
  new_risks = risks_at(change.after, at)
  none_lost = every before in old_risks {
    any after in new_risks { is_same_risk(change, before, after) }
  }

  none_gained = every after in new_risks {
    any before in old_risks { is_same_risk(change, before, after) }
  }

  none_lost and none_gained
}

// The note now needs its sign, or has become another note that isn't risky.
pub spec fn is_moot(change: Edit, was: Size, at: Size) -> Bool {
  require is_same_note(change, was, at)

  is_another = change.before.notes[was].pitch != change.after.notes[at].pitch
  needs_sign(change.after.notes, at) or (is_another and risks_at(change.after, at).is_empty())
}
