fn share(part: Int, whole: Int) -> Text { percent(Integer.from_int(part), Integer.from_int(whole)) }

test "a share is rounded, but never to nothing or to everything" {
  expect share(2, 3) == "66.7%"
  expect share(1, 2000) == "0.1%"
  expect share(1, 2001) == "<0.1%"
  expect share(0, 2001) == "0.0%"
  expect share(1999, 2000) == ">99.9%"
  expect share(2000, 2000) == "100.0%"
  expect share(0, 0) == "-"
}
