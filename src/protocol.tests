fn is_accepted(line: Str) -> Bool {
  _ = parse(line) catch _ { return false }
  true
}

test "a number is accepted up to each end of its range, and no further" {
  for (form, low, high) in [
    ("GROUND FL wheel # 0", -500, 500),
    ("GROUND RR jack 0 #", 0, 100),
    ("BOOKS MR #", 0, 500),
    ("RAIN #", 0, 100),
    ("WAIT #", 0, 86_400),
    ("BLOCKS RL jack #", 0, 4),
    ("JACK FR #", 0, 550),
    ("PUMP #", 0, 100),
  ] {
    for number in [Int.min_value(), low - 1, low, high, high + 1, Int.max_value()] {
      expect is_accepted(form.replace("#", "{number}")) == (low <= number <= high)
    }
  }
}

test "a known command with the wrong words gets its usage" {
  line = each("JACK ML 1", "JACK FL", "JACK FL 1.5", "JACK FL 1 2", "JACK fl 1")
  expect parse(line) fails :bad_arguments("JACK FL|FR|RL|RR 0..550")
}

test "RAIN without a number in its range gets its usage" {
  expect parse(each("RAIN", "RAIN -1", "RAIN 101")) fails :bad_arguments("RAIN 0..100")
}

expect parse("BOOKS L 1") fails :bad_arguments("BOOKS FL|FR|ML|MR|RL|RR 0..500")
expect parse("PUMP 101") fails :bad_arguments("PUMP 0..100")
expect parse("STOP now") fails :bad_arguments("STOP")
expect parse("LEVEL now") fails :bad_arguments("LEVEL")
expect parse("level") fails :unknown_command
expect parse("") fails :unknown_command
expect parse([0xff]) fails :unknown_command

test "no bytes make the parser panic" (verb: Verb, rest: List<u8>) {
  _ = parse(concat([verb.name.upper_ascii(), " ", rest])) catch _ { return }
}
