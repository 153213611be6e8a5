import unicode

test parse {
  "SAY 7 two  spaces "       => :speak(7, :words("two  spaces "))
  "VOICE 7 AAEC"             => :speak(7, :sound("AAEC"))
  "END 7"                    => :end(7)
  ""                         => none
  "SAY hello there"          => none
  "SAY 7"                    => none
  "SAY 7 a\rENDED 7"         => none
  "VOICE 7 AA\rENDED"        => none
  "VOICE 7 A*C"              => none
  "MARKS"                    => none
  "MARKS sam last"           => none
  "GAPS"                     => none
  "GAPS 5 -1"                => none
  "END -7"                   => none
  "END 99999999999999999999" => none
}

test parse {
  "CORRECT 7 eve 70 A  slip "    => :change(7, :correct("eve", 70), "A  slip ")
  "CORRECT  7  eve  70  Why"     => :change(7, :correct("eve", 70), " Why")
  "CORRECT 7 eve 101 Why"        => :change(7, none, "Why")
  "CORRECT 7 eve 70"             => :change(7, :correct("eve", 70), none)
  "CORRECT 7 eve 70   "          => :change(7, :correct("eve", 70), none)
  "CORRECT 7 eve 70 \u{a0}"      => :change(7, :correct("eve", 70), none)
  "EXCLUDE 7 Bad sound"          => :change(7, :exclude, "Bad sound")
  "INCLUDE 7"                    => :change(7, :include, none)
  "EXCLUDE Why"                  => none
  "INCLUDE 7 a\tb"               => none
  "CORRECT 7 eve "               => none
  "CORRECT x eve 70 Why"         => none
  "CORRECT 7 eve 70 a\rOK"       => none
  "CORRECT 7 eve 70 a\u{2028}OK" => none
}

test "a reason may have 200 bytes, however few characters that is" {
  longest = "é".repeat(100)
  expect parse("CORRECT 7 eve 70 {longest}") is some(:change(_, _, some(_)))
  expect parse("CORRECT 7 eve 70 {longest}.") is some(:change(_, _, none))
}

// Persian spelling and some emoji need these joiners.
expect parse("SAY 7 a\u{200c}b\u{200d}c") == :speak(7, :words("a\u{200c}b\u{200d}c"))

// Arabic and Hebrew keyboards type these direction marks.
expect parse("SAY 7 a\u{200e}b\u{200f}c") == :speak(7, :words("a\u{200e}b\u{200f}c"))

test "SAY takes every character but the controls and those that break a line" {
  for code in 0..=0x10_ffff {
    char = Char.of(u32(code)) else continue
    if unicode.category(char) is :control | :line_separator | :paragraph_separator {
      expect parse("SAY 7 a{char}b") is none
    } else {
      expect parse("SAY 7 a{char}b") == :speak(7, :words("a{char}b"))
    }
  }
}

test "no line makes the parser panic" (first: [u8], second: [u8]) {
  _ = parse(concat([each("", "SAY ", "SAY 1 ", "VOICE 1 ", "CORRECT 1 eve "), first, " ", second]))
}

expect standing_line(Standing {
  examiner: "eve",
  shared: 4,
  rating: scale.Rating { strictness: -1e-15, panel: "eli" },
}) == "EXAMINER eve shared 4 strictness 0.0 panel eli"
