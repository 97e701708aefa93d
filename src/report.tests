import ./samples

test "control characters in the mail aren't printed" {
  index = Index.of(samples.mail(["Ọkọ̀ dé \u{1b}[2J\u{202e} lánàá."]))
  expect possibilities(readings.of_phrase(index, "oko"))
    .contains("Ọkọ̀ dé \u{fffd}[2J\u{fffd} lánàá.")
}
