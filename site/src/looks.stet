// What each member of staff looks like.
import ./people { Person }

// A hairstyle is two paths round a head of radius 22: one behind it, and one over it.
pub table Hair | behind: Str                        | over: Str {
  bald         | ""                                 | "M-22 2Q-25-10-17-14L-18 2ZM22 2Q25-10 17-14L18 2Z"
  short        | ""                                 | "M-22-2Q-26-26 0-25Q26-26 22-2Q19-14 10-15Q-14-12-17-14Q-21-10-22-2Z"
  spiky        | ""                                 | "M-22-3L-24-20L-15-19L-12-30L-4-23L3-32L8-23L17-28L17-18L24-18L22-3Q16-16 0-15Q-16-16-22-3Z"
  bob          | "M-26 16Q-32-27 0-27Q32-27 26 16Z" | "M-22-4Q-22-25 0-24Q22-25 22-4Q8-11 2-18Q-6-10-22-4Z"
  long         | "M-27 30Q-32-27 0-27Q32-27 27 30Z" | "M-22-2Q-23-25 0-24Q23-25 22-2Q16-14 8-17Q-10-14-22-2Z"
  bun          | "M-10-28a10 10 0 1 1 20 0a10 10 0 1 1-20 0Z" | "M-22-2Q-25-25 0-24Q25-25 22-2Q14-14 0-17Q-14-14-22-2Z"
  curly        | "M-22 9a11 11 0 0 1-4-20a12 12 0 0 1 14-16a15 15 0 0 1 24 0a12 12 0 0 1 14 16a11 11 0 0 1-4 20Z" | "M-21-8Q-18-24 0-24Q18-24 21-8Q0-21-21-8Z"
}

pub table Skin | color: Literal {
  pale         | "#fbdcc4"
  fair         | "#f2c6a0"
  olive        | "#dfab7c"
  brown        | "#bf8456"
  dark         | "#96603c"
}

pub data Look { skin: Skin, hair: Hair, hair_color: Literal, shirt: Literal, has_glasses: Bool }

fn Look.new(
  skin: Skin,
  hair: Hair,
  hair_color: Literal,
  shirt: Literal,
  has_glasses: Bool = false,
) -> Look {
  Look { skin, hair, hair_color, shirt, has_glasses }
}

pub table look_of(person: Person) -> Look {
  :maud  => Look(:pale, :bun, "#b9b4c0", "#b5639b", has_glasses: true)
  :gary  => Look(:fair, :bald, "#7a5a40", "#7fa8d6")
  :priya => Look(:brown, :long, "#2b2230", "#e0913a")
  :tom   => Look(:pale, :spiky, "#d9772f", "#4f9c7c")
  :ines  => Look(:olive, :bob, "#4a2f26", "#d9605a")
  :kofi  => Look(:dark, :short, "#221c24", "#e8c04a", has_glasses: true)
  :bea   => Look(:fair, :curly, "#b8502e", "#4b86b8")
  :ravi  => Look(:brown, :short, "#2b2230", "#8a74c4")
  :olga  => Look(:pale, :long, "#e5c269", "#3f7f8c")
  :sam   => Look(:olive, :spiky, "#3f9c98", "#4a4a5e")
  :yuki  => Look(:fair, :bob, "#221c24", "#7cb06a", has_glasses: true)
  :dev   => Look(:brown, :spiky, "#221c24", "#56607a")
  :noor  => Look(:olive, :long, "#3d6f8f", "#3d6f8f")
  :hank  => Look(:pale, :bald, "#b9b4c0", "#a5693f", has_glasses: true)
  :lucia => Look(:olive, :bun, "#3a2622", "#e07ba0")
  :wen   => Look(:fair, :short, "#4b4652", "#5aa5a0", has_glasses: true)
  :abe   => Look(:dark, :bald, "#cfcad2", "#6b8f4e")
  :zara  => Look(:dark, :curly, "#221c24", "#ee8a4e")
  :finn  => Look(:pale, :short, "#e5c269", "#c4504e")
  :mina  => Look(:brown, :bob, "#6e3550", "#e8c04a")
  :otto  => Look(:fair, :curly, "#7a5a40", "#6a7fc4", has_glasses: true)
  :cleo  => Look(:dark, :bun, "#2b2230", "#4fb0b8")
  :boss  => Look(:olive, :short, "#e9e6ec", "#25283a")
  :robot => Look(:pale, :bald, "#8794a8", "#8794a8")
}
