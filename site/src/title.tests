// The page's title, which is in index.html.
import test_tabs { css }
import ./helpers { hold_to_the_end, start_day, take_over_button, win_thursday }
import ./week { Day }

with test_tabs

const title = "Please Stop Replying All"

test "the page keeps its title through Thursday's trees and its replay" {
  tab = win_thursday()
  expect tab.count(css(".met")) == 3 and tab.title() == title
  for control in ["Hide Auto-reply", "Without you", "Watch the replay", "Back to the report"] {
    tab.click(control)
    expect tab.title() == title
  }
}

// A view's <title> becomes the page's, even if its parent draws it inside an <svg>.
test "no screen of any day ever changes the page's title" {
  set_time_limit(120s)
  day = each(Day.all).title
  tab = start_day(day)
  always(
    () => tab.title() == title,
    () => {
      hold_to_the_end(tab, "9:40")
      for control in [
        "Without you", "Urgent mail", "Family tree", "Show as an outline", "Show me how",
        "Back to the report", "Watch the replay", take_over_button, day,
      ] {
        tab.click(control)
      }
    },
  )
}
