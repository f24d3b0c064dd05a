test "rates are read in each form" {
  expect Rate.read("25") == Rate { frames: 25, seconds: 1 }
  expect Rate.read("0.5") == Rate { frames: 5, seconds: 10 }
  expect Rate.read("30000/1001") == Rate { frames: 30000, seconds: 1001 }
  expect Rate.read(each("", ".", "0", "0.0", "-1", "1/0", "1/", "1.2.3", "4294967296")) is none
}

test "a rate may have all the digits that a calculator gives" {
  expect Rate.read("29.97002997002997")?.clock(80_920) == "00:45:00"
  expect Rate.read("0.3333333333333333")?.clock(900) == "00:45:00"
}

type Digit = Int where 0 <= it <= 9

test "any decimal from 1 up is read to four places" (whole: u16, places: List<Digit>) {
  digits = places.map(digit => "{digit}").join("")
  rate = Rate.read("{Int(whole) + 1}.{digits}") else panic("it's refused")
  expect "{10_000 * Int(rate.frames) / rate.seconds}"
    == "{Int(whole) + 1}{(digits + "0000").first_bytes(4)}"
}

test "times are rounded down" {
  video = Rate { frames: 30000, seconds: 1001 }
  expect video.frames_in(3s) == 89
  expect video.clock(30) == "00:00:01"
  expect video.clock(29) == "00:00:00"
  expect Rate { frames: 1, seconds: 5 }.clock(72_733) == "101:01:05"
  expect Rate { frames: 4_294_967_295, seconds: 1 }.frames_in(24h) == 4_294_967_295 * 86_400
}

type Few = u32 where 1 <= it <= 30

test "each multiple of a time is reached by the first frame that isn't before it" (
  frames: Few,
  seconds: Few,
  quarters: Few,
) {
  (rate, span) = (Rate { frames, seconds }, Duration.from_ms(250 * Int(quarters)))
  due = List.filled_by(6, times => (times * quarters * frames).ceil_div(4 * Int(seconds)))
  for frame in 0..=due[5] { expect rate.reaches_multiple(frame, span) == due.has(frame) }
}

test "multiples don't drift, or overflow at the largest rates and times" {
  video = Rate { frames: 30000, seconds: 1001 }
  frame = each(2_589_409..2_589_414)
  expect video.reaches_multiple(frame, 5m) == (frame == 2_589_411)

  (fastest, day) = (Rate { frames: 4_294_967_295, seconds: 1 }, 4_294_967_295 * 86_400)
  expect fastest.reaches_multiple(day, 24h) and not fastest.reaches_multiple(day - 1, 24h)
  expect Rate { frames: 1, seconds: 4_294_967_295 }.reaches_multiple(1 << 56, 1us)
}
