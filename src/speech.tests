test "words are compared by their letters and digits alone" {
  expect keys_of("We’re  \"LIVE\" – at\n3.0, well-known!")
    == ["were", "live", "at", "30", "wellknown"]
  expect keys_of("a\u{a0}b\tc\u{3000}d") == ["a", "b", "c", "d"]
  expect keys_of(each("", " ", "- – …", "♪", "✔\u{fe0f}", "\u{301}", "-\u{301}")).is_empty()
}

test "dashes and ellipses separate words, even with a timestamp inside them" {
  expect keys_of("a{each("—", "–", "…", "...", "--")}b-c.d..e") == ["a", "bcde"]
  words = timed_words([
    Stretch { start: 0, end: 1, text: "a-" },
    Stretch { start: 1, end: 2, text: "-b" },
  ])
  expect words.map(word => word.start) == [0, 1000]
}

test "case is ignored in any alphabet, and so is how an accent is encoded" {
  (one, other) = each(
    ("ПРИВЕТ", "привет"),
    ("ΟΔΌΣ", "οδός"),
    ("STRASSE", "Straße"),
    ("IŞIK İPEK", "ışık ipek"),
    ("CAFÉ", "cafe\u{301}"),
    ("1\u{fe0f}\u{20e3}", "1"),
  )

  expect keys_of(one) == keys_of(other) and not keys_of(one).is_empty()
}

test "accents, vowel signs and digits tell words apart" {
  (one, other) = each(("resume", "résumé"), ("कि", "का"), ("ดี", "ดู"), ("v1", "v2"), ("1½", "1"))
  expect keys_of(one) != keys_of(other)
}

test "a stretch's words are spread over it, and all but the first are estimates" {
  expect timed_words([Stretch { start: 7000, end: 9000, text: "– and we’re\nlive." }]) == [
    Word { key: "and", start: 7_000_000, is_estimate: false },
    Word { key: "were", start: 7_666_000, is_estimate: true },
    Word { key: "live", start: 8_333_000, is_estimate: true },
  ]
}

test "a word belongs to the stretch that has its first letter" {
  expect timed_words([
    Stretch { start: 0, end: 1000, text: "so fan" },
    Stretch { start: 1000, end: 2000, text: "tas" },
    Stretch { start: 2000, end: 3000, text: "tic we say \"" },
    Stretch { start: 3000, end: 3000, text: "go on\"" },
  ])
    == [
      Word { key: "so", start: 0, is_estimate: false },
      Word { key: "fantastic", start: 500_000, is_estimate: true },
      Word { key: "we", start: 2_000_000, is_estimate: false },
      Word { key: "say", start: 2_500_000, is_estimate: true },
      Word { key: "go", start: 3_000_000, is_estimate: false },
      Word { key: "on", start: 3_000_000, is_estimate: true },
    ]
}

test "however a text is cut into stretches, it has the words that a phrase would" (texts: [Text]) {
  words = timed_words(texts.map(text => Stretch { start: 0, end: 1, text }))
  expect words.map(word => word.key) == keys_of(texts.join(""))
}
