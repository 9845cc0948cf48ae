// What happens when the browser has no room to save.
import json
import test_tabs { BrowserTab }
import ./helpers { field, open_part, statuses }

with test_tabs

const storage_size = 5 * 1024 * 1024
const long_draft = "fis | f g % {"Trio ".repeat(4000)}"

// The storage then has room for a small change, but not for a second copy of the draft.
fn with_storage_nearly_full() -> BrowserTab {
  tab = open_part("fis | f")
  tab.store(:local, "draft", json.fill(`{"text": ?}`, long_draft))
  tab.store(:local, "filler", "x".repeat(storage_size - long_draft.size * 3 / 2))
  tab.click("Notes")
  tab
}

type Afterward = nothing | typed_and_deleted | typed_and_discarded

test "a saved draft outlasts a reload, even if there was no room to save it as the part" {
  set_time_limit(120s)
  tab = with_storage_nearly_full()
  tab.click("Apply and review")
  expect tab.is_visible("Your changes couldn't be saved on this device.")

  // These are all the ways in which a draft comes to equal the part, and is cleared.
  tab.click("Notes")
  match each(Afterward.all) {
    :nothing => {}
    :typed_and_deleted => for key in ["x", "backspace"] { tab.press_in(field, key) }
    :typed_and_discarded => {
      tab.press_in(field, "x")
      for step in ["Discard changes", "Discard"] { tab.click(step) }
    }
  }

  tab.reload()
  tab.click("Notes")
  expect tab.value(field) == long_draft
}

test "work goes on in the tab while nothing can be saved" {
  tab = open_part("fis | f")
  tab.set_storage_full(true)
  tab.click("Notes")
  tab.type(field, "fis gis | f g")
  for step in ["Apply and review", "Add reminder", "Bracket it", "Undo"] { tab.click(step) }
  expect statuses(tab) == ["added", "open"]
}
