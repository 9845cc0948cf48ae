// A tab that was frozen hasn't heard what other tabs saved, and mustn't save its old copy over
// that.
import widgets/toasts

const warning = "Another tab had changed this part, so that wasn't done. Here it is as it stands."

// Catches up by `read_again`. If that changes what's `shown`, it warns, and returns false so that
// the caller gives up its own change.
pub fn is_up_to_date<T: Copy + Equal>(shown: fn() -> T, read_again: fn()) -> Bool {
  before = shown()
  read_again()
  if shown() == before { return true }
  toasts.show(warning, kind: :warning)
  false
}
