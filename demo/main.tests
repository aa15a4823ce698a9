test "the captions change places with the slides, and the rest stay put" {
  expect report() == [
    "logo, at a cost of 0:",
    "  at (1140, 20) from 0 s to 60 s",
    "captions, at a cost of 2500:",
    "  at (290, 620) from 0 s to 15 s",
    "  at (290, 20) from 15 s to 40 s",
    "  at (290, 620) from 40 s to 60 s",
    "speaker, at a cost of 500:",
    "  at (20, 540) from 5 s to 60 s",
    "the table stays under speaker from 40 s to 60 s",
    "a footnote stays under captions from 50 s to 53 s",
  ]
}
