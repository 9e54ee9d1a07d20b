// The most stars that have been earned on each day.
import json { Json }
import ./week { Day }

type Stars = Int where 0 <= it <= 3

// It goes by the day's name. No method can take a star away.
pub type Records { stars: Map<Text, Stars> = Map() }
  claim every method {
    every name, before in old @stars { (@stars.get(name) else 0) >= before }
  }

pub Records is Json

pub fn Records.new() -> Records { Records {} }

pub fn Records.best(self, day: Day) -> Int { @stars.get(day.name) else 0 }

pub fn Records.keep_best(edit self, day: Day, stars: Int) {
  claim @best(day) == max((old self).best(day), stars)
  claim every other: Day { other == day or @best(other) == (old self).best(other) }

  if stars > @best(day) { @stars[day.name] = stars }
}
