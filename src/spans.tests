// Cue 1 is shown from 10 to 90, and cue 2 from 20 to 30.
fn two_cues() -> Span {
  of_cue(1, Period { start: 10, end: 90 }).followed_by(of_cue(2, Period { start: 20, end: 30 }))
    else panic("they're in order")
}

fn share(start: Time, end: Time) -> Share { two_cues().share_in(Period { start, end }) }

test "a span lasts as long as its longest cue" {
  expect two_cues().may_overlap(Period { start: 89, end: 95 })
  expect not two_cues().may_overlap(Period { start: 90, end: 95 })
  expect not two_cues().may_overlap(Period { start: 0, end: 10 })
}

test "a cue doesn't overlap a period that it only touches" {
  cue = of_cue(1, Period { start: 0, end: 10 })
  expect not cue.may_overlap(Period { start: 10, end: 20 })
  expect cue.may_overlap(Period { start: 9, end: 20 })
}

test "spans out of order can't be joined" { expect two_cues().followed_by(two_cues()) is none }

test "a span's share in a period goes by starts, and leaves out the period's end" {
  expect share(10, 21) == :all
  expect share(10, 20) == :unknown and share(11, 21) == :unknown
  expect share(0, 10) == :nothing and share(21, 100) == :nothing
}

test "a span can be shifted as far as the ends of time" {
  expect two_cues().shifted(-10)?.last_end == 80
  expect two_cues().shifted(-11) is none
  expect two_cues().shifted(times.max_time - 90)?.last_end == times.max_time
  expect two_cues().shifted(times.max_time - 89) is none
}
