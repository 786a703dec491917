test "a slot has its first minute and not its end, even behind a shorter one" {
  diary = Diary([Slot { start: 100, length: 5 }, Slot { start: 0, length: day }])
  expect [-1, 0, 105, day - 1, day].map(at => diary.covers(at)) == [false, true, true, true, false]
}
