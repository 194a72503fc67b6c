test time {
  0   => "23:00"
  59  => "23:59"
  60  => "00:00"
  61  => "00:01"
  125 => "01:05"
  360 => "05:00"
}

test "a crowd is named up to five, and counted after that" {
  crowd: List<Text> = ["ann", "bo", "cy", "di", "ed", "flo"]
  expect names(crowd[..5]) == "ann, bo, cy, di and ed"
  expect names(crowd) == "ann, bo, cy, di and 2 others"
}
