import test_tabs { css, open_tab }
import ./reading { sign_at }

with test_tabs

test "the sample is drawn with just the signs that it needs" {
  tab = open_tab("/")
  expect List.filled_by(9, note => sign_at(tab, ".staff", note))
    == ["", "", "", "", "sharp", "", "", "", ""]
  expect tab.count(css(".sign")) == 12

  // The first note is the D just below the staff.
  expect tab.attribute(css("[data-note='0']"), "transform")?.ends_with(" 25)") == true
}
