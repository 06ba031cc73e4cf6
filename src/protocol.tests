test "any bytes are parsed, or rejected in one printable line" (verb: u8, rest: List<u8>) {
  usage = usages[Int(verb) % usages.size]
  _ = parse(concat([usage.cut(' ').0, " ", rest])) catch rejection {
    expect rejection.detail.chars.all(c => not c.is_unsafe_to_print())
  }
}

test "a line that isn't UTF-8 is rejected" {
  expect parse([0xff]) fails Rejection { reason: :bad, .. }
}

test "a topic can't be asked for more than a test holds" {
  expect parse("DRAFT ann math=200") succeeds
  expect parse("DRAFT ann math=201") fails Rejection { reason: :bad, .. }
}
