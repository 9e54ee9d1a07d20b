import test_tabs { css, open_tab }

with test_tabs

test "Monday's office shows who is where, with their tolerance and their marks" {
  tab = open_tab("/")
  expect tab.texts(css(".desk .name"))
    == ["Gary", "Priya", "Maud", "Tom", "Bea", "Kofi", "Inés", "Dev"]
  expect tab.texts(css(".floor .label")) == ["sales@", "design@"]
  expect tab.count(css(".ines .slot")) == 4 and tab.count(css(".ines .mark")) == 3
  expect tab.count(css(".tom .slot")) == 2 and tab.count(css(".tom .mark")) == 0
  expect tab.has_text(css(".bea .away"), "11:00") and tab.count(css(".away")) == 2
}
