import test_tabs { css, open_tab, wait }
import ./helpers { start_day, win_monday }

with test_tabs

test "stars last through a reload and a worse try, and the page opens at the next day" {
  tab = start_day("Monday")
  expect tab.count(css("nav .lit")) == 0
  win_monday(tab)
  tab.click("Play Monday again")
  tab.set_frame_rate(5)
  wait(50s)
  expect tab.is_visible("They're still replying.")
  tab.reload()
  expect tab.count(css("nav .lit")) == 3 and tab.count(css("[aria-label=Monday] .lit")) == 3
  expect tab.is_visible("Start Tuesday") and tab.count(css(".floor .desk")) == 12
}

test "records that can't be read count as none" {
  tab = open_tab("/")
  tab.store(:local, "records", each(`{"stars":{"monday":9}}`, "mug"))
  tab.reload()
  expect tab.count(css("nav .lit")) == 0 and tab.is_visible("Start Monday")
}
