fn stretch(from: Time, to: Time, at: Time, line: Int = 0) -> Stretch {
  Stretch { source: Period { start: from, end: to }, at, line }
}

fn endless(from: Time, at: Time, line: Int = 0) -> Stretch {
  Stretch { ..stretch(from, times.max_time, at, line), is_endless: true }
}

test "a list needs a stretch" { expect EditList.of([]) fails BadList.empty }

test "stretches may touch or leave gaps, but not overlap in either film" {
  others = [stretch(50, 60, 0, line: 1), stretch(10, 20, 30, line: 2)]
  expect EditList.of(others + [stretch(20, 30, each(10, 20, 41))]).stretches.size == 3

  in_old_film = stretch(each(10, 19), 30, 70, line: 3)
  expect EditList.of(others + [in_old_film]) fails BadList.overlap(:old_film, 2, 3)

  in_new_film = stretch(20, 30, each(0, 9), line: 3)
  expect EditList.of(others + [in_new_film]) fails BadList.overlap(:new_film, 1, 3)
}

test "nothing can follow an endless stretch, however far back it moves" {
  last = stretch(0, 10, times.max_time - each(0, 100), line: 2)
  expect EditList.of([endless(100, 0, line: 1), last]) fails BadList.overlap(:new_film, 1, 2)
  expect EditList.of([stretch(100, times.max_time, 0), last]).stretches.size == 2
}

test "stretches are joined just where they touch and move together" {
  list = EditList.of([
    endless(50, 56),
    stretch(10, 20, 15),
    stretch(31, 40, 36),
    stretch(0, 10, 5),
    stretch(40, 50, 46),
    stretch(20, 30, 25),
  ])
  expect list.stretches == [stretch(0, 30, 5), stretch(31, 40, 36), endless(40, 46)]
}

test "a period belongs where it overlaps for longest, and on a tie to the earlier stretch" {
  (a, b, c) = (stretch(10, 20, 200), stretch(20, 40, 100), stretch(50, 70, 0))
  list = EditList.of([c, b, a])
  expect list.home_of(Period { start: 18, end: 22 }) == a
  expect list.home_of(Period { start: 18, end: 23 }) == b
  expect list.home_of(times.all_time) == b
  expect list.home_of(Period { start: 21, end: 99 }) == c
  expect list.home_of(Period { start: 40, end: 51 }) == c
  start = each(0, 40, 70)
  expect list.home_of(Period { start, end: start + 10 }) is none
}
