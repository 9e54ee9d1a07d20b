import test_tabs { css, wait }
import ./helpers { figures, start_day, wait_for_tick }

with test_tabs

// On Monday, Gary replies on tick 45, Kofi on 49, Inés on 55 and Priya on 75. Gary is only in
// sales, Tom is only in design, and the other three are in both. Payroll is sent on 40 and due
// on 140.
test "held replies pile up with one copy each, and land as one interruption" {
  tab = start_day("Monday")
  expect tab.count(css(".flight")) == 7
  wait_for_tick(tab, 51)
  expect tab.count(css(".flight")) == 5 + 7
  tab.key_down("space")
  wait_for_tick(tab, 101)
  expect tab.texts(css(".pile")) == ["3", "3", "4", "3", "4", "3", "3", "3"]
  expect tab.count(css(".flight")) == 0 and tab.count(css(".maud .mark")) == 0
  tab.key_up("space")
  wait(100ms)
  expect tab.count(css(".pile")) == 0 and tab.count(css(".maud .mark")) == 1
  expect tab.texts(css(".tray-maud .ping")) == ["4 in 1"]
}

// Tom is on edge until tick 99.
test "a pile is red while it would make its reader reply" {
  tab = start_day("Monday")
  wait_for_tick(tab, 51)
  tab.key_down("space")
  wait_for_tick(tab, 91)
  expect tab.count(css(".provoking")) == 1 and tab.count(css(".tray-tom .provoking")) == 1
  wait_for_tick(tab, 111)
  expect tab.texts(css(".coach")) == ["It's safe to let go."]
  expect tab.count(css(".provoking")) == 0 and tab.count(css(".tray-tom .pile")) == 1
}

// The payroll is due on tick 140.
test "urgent mail counts down, and is late if it's held too long" {
  tab = start_day("Monday")
  wait_for_tick(tab, 21)
  tab.key_down("space")
  wait_for_tick(tab, 101)
  expect tab.texts(css(".floor .urgent")) == ["2.0 s"]
  wait_for_tick(tab, 140)
  expect tab.texts(css(".floor .urgent")) == ["0.0 s"] and figures(tab)[2] == "0"
  wait(50ms)
  expect tab.texts(css(".floor .urgent")) == ["LATE"] and figures(tab)[2] == "1"
}
