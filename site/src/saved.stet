// What the browser remembers between visits.
import storage
import ./records { Records }
import ./week { Day }

live slot = storage.slot("records", Records())

pub fn best_stars(day: Day) -> Int { @slot.value.best(day) }

pub fn keep_best(day: Day, stars: Int) { @slot.change(it => it.keep_best(day, stars)) }

// A returning player starts at the first day that they haven't won.
pub fn first_day_to_win() -> Day {
  Day.all.first_where(day => best_stars(day) == 0) else :monday
}

live mute_setting = storage.slot("is_muted", false)
pub live is_muted = @mute_setting.value

pub fn toggle_mute() { @mute_setting.set(not @is_muted) }
