test "a limit is a whole number of bytes, or of a power of 1024" (count: u32) {
  (letter, unit) = each(("", 1), ("K", 1024), ("M", 1_048_576), ("G", 1_073_741_824))
  expect parse_limit("{each("", "00")}{count}{letter}") == Int(count) * unit
}

test "a limit with a sign, a fraction, a space or another unit is malformed" {
  expect parse_limit(each("", "K", "1k", "1KB", "1KK", "1T", "1.5G", "+1", "-1", " 1", "1 K", "1é"))
    is none
}

test "a limit that's too large to count allows anything" {
  expect parse_limit(each("9".repeat(30), "8589934592G")) == Int.max_value()
}
