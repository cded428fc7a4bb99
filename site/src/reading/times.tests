import ./tokens { tokenize }

test "a time is read on either clock" {
  expect read_time(tokenize("14.30"), "kell")?.meaning == some(:time(14, 30))
  expect read_time(tokenize(each("2.30 p.m.", "2:30pm", "14:30")), "at")?.meaning
    == some(:time(14, 30))
  expect read_time(tokenize("12 a.m."), "at")?.meaning == some(:time(0, 0))
  expect read_time(tokenize("14.30"), "of") is none
}
