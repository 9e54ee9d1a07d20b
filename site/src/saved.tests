import test_tabs { css, open_tab, wait }
import ./helpers { finish_day, hold_between, start_day, wait_until, win_monday, win_monday_heavily }

with test_tabs

test "stars last through a reload and a worse try, and the page opens at the next day" {
  tab = start_day("Monday")
  expect tab.count(css("nav .lit")) == 0
  win_monday(tab)
  tab.click("Play Monday again")
  finish_day(tab)
  expect tab.is_visible("They're still replying.")
  tab.reload()
  expect tab.count(css("nav .lit")) == 3 and tab.count(css("[aria-label=Monday] .lit")) == 3
  expect tab.is_visible("Start Tuesday") and tab.count(css(".floor .desk")) == 12
}

test "the page opens at the first day without stars, or at Monday once all have some" {
  (stars, heading, day) = each(
    (`{"monday":3,"tuesday":1,"thursday":2}`, "Day 3 of 5: Launch day", "Wednesday"),
    (
      `{"monday":3,"tuesday":1,"wednesday":1,"thursday":2,"friday":3}`,
      "Day 1 of 5: Has anyone seen my mug?",
      "Monday",
    ),
  )
  tab = open_tab("/")
  tab.store(:local, "records", "\{\"stars\":{stars}}")
  tab.reload()
  expect tab.texts(css(".briefing hgroup > *")).join(": ") == heading
  expect tab.is_visible("Start {day}")
}

test "records that can't be read count as none" {
  tab = open_tab("/")
  tab.store(:local, "records", each(`{"stars":{"monday":9}}`, "mug"))
  tab.reload()
  expect tab.count(css("nav .lit")) == 0 and tab.is_visible("Start Monday")
}

test "a win replaces records that can't be read, and the old text is kept" {
  tab = open_tab("/")
  tab.store(:local, "records", "mug")
  tab.close()

  next_visit = start_day("Monday")
  hold_between(next_visit, "9:30", "10:00")
  finish_day(next_visit)
  expect next_visit.stored(:local, "records") == `{"stars":{"monday":3}}`
  expect next_visit.stored(:local, "records.unread") == "mug"
}

test "a worse win leaves a day's stars alone, and a better one raises them" {
  (before, after) = each((1, 2), (2, 2), (3, 3))
  tab = start_day("Monday")
  tab.store(:local, "records", "\{\"stars\":\{\"monday\":{before},\"friday\":1}}")
  win_monday_heavily(tab)
  expect tab.count(css(".met")) == 2
  tab.reload()
  expect tab.count(css("[aria-label=Monday] .lit")) == after
  expect tab.count(css("[aria-label=Friday] .lit")) == 1
}

test "stars that another tab has just saved survive this tab's win" {
  tab = start_day("Monday")
  tab.store(:local, "records", `{"stars":{"tuesday":2}}`, is_heard: false)
  win_monday(tab)
  expect tab.stored(:local, "records") == `{"stars":{"tuesday":2,"monday":3}}`
}

test "two tabs that win at once with different stars keep the better" {
  heavy = start_day("Monday")
  light = open_tab("/")
  light.set_frame_rate(20)
  light.click("Start Monday")
  for (from, light_until, heavy_until) in [("9:25", "9:55", "10:05"), ("11:15", "11:35", "11:45")] {
    wait_until(heavy, from)
    for tab in [heavy, light] { tab.key_down("space") }
    wait_until(heavy, light_until)
    light.key_up("space")
    wait_until(heavy, heavy_until)
    heavy.key_up("space")
  }

  wait(2s)
  expect light.count(css(".met")) == 3 and heavy.count(css(".met")) == 2
  for tab in [heavy, light] { expect tab.count(css("[aria-label=Monday] .lit")) == 3 }
}
