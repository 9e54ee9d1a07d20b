// The staff. `tolerance` is how many interruptions it takes to make someone reply, and `typing` is
// how many ticks the reply takes to write.

pub table Person | title: Str   | tolerance: Int | typing: Int {
  maud           | "Maud"       | 3              | 44
  gary           | "Gary"       | 2              | 26
  priya          | "Priya"      | 3              | 56
  tom            | "Tom"        | 2              | 48
  ines           | "Inés"       | 4              | 36
  kofi           | "Kofi"       | 3              | 30
  bea            | "Bea"        | 2              | 38
  ravi           | "Ravi"       | 3              | 62
  olga           | "Olga"       | 2              | 58
  sam            | "Sam"        | 4              | 28
  yuki           | "Yuki"       | 3              | 40
  dev            | "Dev"        | 2              | 32
  noor           | "Noor"       | 4              | 50
  hank           | "Hank"       | 2              | 66
  lucia          | "Lucía"      | 3              | 24
  wen            | "Wen"        | 5              | 34
  abe            | "Abe"        | 3              | 52
  zara           | "Zara"       | 2              | 42
  finn           | "Finn"       | 3              | 34
  mina           | "Mina"       | 4              | 60
  otto           | "Otto"       | 2              | 54
  cleo           | "Cleo"       | 3              | 46
  boss           | "The CEO"    | 3              | 22
  robot          | "Auto-reply" | 1              | 10
}

claim every person: Person { person.tolerance >= 1 and person.typing >= 1 }
