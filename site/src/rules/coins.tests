expect lift_time(0) == 2 * 60 + 40
expect lift_time(12) == 6 * 60 + 40

test "a single stack topples the lid toward its own mark" {
  hour = each(hours)
  expect topples_toward([hour, hour]) == hour
}

test "the marks lie as they do on a clock" {
  expect lean([12]) == (0, -1000)
  expect lean([3]) == (1000, 0)
  expect lean([7]) == (-500, 866)
}

test "two stacks topple the lid between them, nearer to the taller" {
  expect topples_toward([1, 5]) == 3
  expect topples_toward([12, 3, 3]) == 2
}

test "a balanced lid doesn't topple" {
  expect lean([]) is none
  expect lean([2, 8]) is none
  expect lean([12, 4, 8]) is none
}
