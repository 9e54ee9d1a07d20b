import test_tabs { css, wait }
import ./helpers { start_day, win_monday }

with test_tabs

test "the tree has a face for each message and a line for each reply" {
  tab = start_day("Monday")
  win_monday(tab)
  expect tab.texts(css(".node .name")) == ["Maud", "Gary", "Kofi", "Inés", "Priya", "Dev", "Bea"]
  expect tab.count(css(".link")) == 6 and tab.count(css(".dead-end")) == 6
  expect tab.count(css(".thread .pause")) == 2

  // The reader opens at the last word.
  expect tab.texts(css("aside b")) == ["Bea", "Maud"]
  expect tab.texts(css(".facts")) == ["Nobody answered it."]
  tab.click(css(".node-0 > g"))
  expect tab.texts(css("aside b")) == ["Maud"] and tab.count(css(".lineage")) == 0
  expect tab.texts(css(".facts"))
    == ["This started it all. It got 6 answers, and led to 6 replies in all."]
}

// Tom is on edge until tick 99. A bundle on tick 97 brings him Kofi's, Inés's and Priya's replies.
test "a reply to a bundle hangs from the last message in it" {
  tab = start_day("Monday")
  wait(2450ms)
  tab.key_down("space")
  wait(2300ms)
  tab.key_up("space")
  tab.set_frame_rate(5)
  wait(50s)
  tab.click(css(".node-6 > g"))
  expect tab.texts(css("aside b")) == ["Tom", "Priya", "Maud"]
  expect tab.has_text(css(".facts"), "One answer to a bundle of 3.")

  // Both lines of the lineage are among the tree's own.
  for index in 1..=2 {
    path = tab.attribute(css(":nth-child({index} of .lineage)"), "d") else ""
    expect tab.count(css(".link[d='{path}']")) == 1
  }
}
