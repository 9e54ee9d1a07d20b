// What the browser remembers between visits.
import json { Json }
import storage
import ./week { Day }

type Stars = Int where 0 <= it <= 3

// The most stars earned on each day, by the day's name.
data Records { stars: Map<Text, Stars> = Map() }
Records is Json

live records = storage.slot("records", Records {})

pub fn best_stars(day: Day) -> Int { @records.value.stars.get(day.name) else 0 }

pub fn keep_best(day: Day, stars: Int) {
  @records.change(it => {
    if stars > (it.stars.get(day.name) else 0) { it.stars[day.name] = stars }
  })
}

// A returning player starts at the first day that they haven't won.
pub fn first_day_to_win() -> Day {
  Day.all.first_where(day => best_stars(day) == 0) else :monday
}

live mute_setting = storage.slot("is_muted", false)
pub live is_muted = @mute_setting.value

pub fn toggle_mute() { @mute_setting.set(not @is_muted) }
