test "rates are read in each form" {
  expect Rate.read("25") == Rate { frames: 25, seconds: 1 }
  expect Rate.read("0.5") == Rate { frames: 5, seconds: 10 }
  expect Rate.read("30000/1001") == Rate { frames: 30000, seconds: 1001 }
  expect Rate.read(each("", ".", "0", "0.0", "-1", "1/0", "1/", "1.2.3", "4294967296")) is none
}

test "a rate may have all the digits that a calculator gives" {
  expect Rate.read("29.97002997002997")?.clock(80_920) == "00:45:00"
  expect Rate.read("0.3333333333333333")?.clock(900) == "00:45:00"
}

type Digit = Int where 0 <= it <= 9

test "any decimal from 1 up is read to four places" (whole: u16, places: List<Digit>) {
  digits = places.map(digit => "{digit}").join("")
  rate = Rate.read("{Int(whole) + 1}.{digits}") else panic("it's refused")
  expect "{10_000 * Int(rate.frames) / rate.seconds}"
    == "{Int(whole) + 1}{(digits + "0000").first_bytes(4)}"
}

test "times are rounded down" {
  video = Rate { frames: 30000, seconds: 1001 }
  expect video.frames_in(3s) == 89
  expect video.clock(30) == "00:00:01"
  expect video.clock(29) == "00:00:00"
  expect Rate { frames: 1, seconds: 5 }.clock(72_733) == "101:01:05"
  expect Rate { frames: 4_294_967_295, seconds: 1 }.frames_in(24h) == 4_294_967_295 * 86_400
}
