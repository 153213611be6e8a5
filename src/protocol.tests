import unicode

test parse {
  "SAY 7 two  spaces "       => :speak(7, :words("two  spaces "))
  "VOICE 7 AAEC"             => :speak(7, :sound("AAEC"))
  "END 7"                    => :end(7)
  ""                         => none
  "SAY hello there"          => none
  "SAY 7"                    => none
  "SAY 7 a\rENDED 7"         => none
  "VOICE 7 AA\rENDED"        => none
  "VOICE 7 A*C"              => none
  "MARKS"                    => none
  "MARKS sam last"           => none
  "GAPS"                     => none
  "GAPS 5 -1"                => none
  "END -7"                   => none
  "END 99999999999999999999" => none
}

// Persian spelling and some emoji need these joiners.
expect parse("SAY 7 a\u{200c}b\u{200d}c") == :speak(7, :words("a\u{200c}b\u{200d}c"))

// Arabic and Hebrew keyboards type these direction marks.
expect parse("SAY 7 a\u{200e}b\u{200f}c") == :speak(7, :words("a\u{200e}b\u{200f}c"))

test "SAY takes every character but the controls and those that break a line" {
  for code in 0..=0x10_ffff {
    char = Char.of(u32(code)) else continue
    if unicode.category(char) is :control | :line_separator | :paragraph_separator {
      expect parse("SAY 7 a{char}b") is none
    } else {
      expect parse("SAY 7 a{char}b") == :speak(7, :words("a{char}b"))
    }
  }
}

test "no line makes the parser panic" (first: [u8], second: [u8]) {
  _ = parse(concat([each("", "SAY ", "SAY 1 ", "VOICE 1 "), first, " ", second]))
}

expect standing_line(Standing {
  examiner: "eve",
  shared: 4,
  rating: scale.Rating { strictness: -1e-15, panel: "eli" },
}) == "EXAMINER eve shared 4 strictness 0.0 panel eli"
