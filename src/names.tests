fn Names.add_text(edit self, text: Str) -> Id? {
  var long: List<u8> = [7]
  name = Name.new(text, edit long)
  @add(name, long)
}

test "names of every size keep their ids as the table grows" {
  texts = List.filled_by(3000, n => "{"x".repeat(n % 20)}{n / 20}")
  var known = Names.new()
  for id, text in texts {
    expect known.find_text(text) is none and known.add_text(text) == u32(id)
  }

  for id, text in texts {
    expect known.find_text(text) == u32(id) and known.text(u32(id)) == text.bytes
    expect known.add_text(text) is none
  }

  expect known.size() == texts.size
}

test "names with the same hash are told apart" {
  var known = Names.new(), long = List<u8>()
  texts = ["P", "Q", "long-name", "long-name2", "long-name3"]
  clashing = texts.map(text => Name { key: Name.new(text, edit long).key, hash: u64.max_value() })
  for id, name in clashing { expect known.add(name, long) == u32(id) }
  for id, name in clashing { expect known.find(name, long) == u32(id) }
}

test "what isn't a name finds nothing" {
  var known = Names.new()
  expect known.add_text("P") == 0
  expect known.find_text(each("", "P\u{0}", "123456é", "-P")) is none
}

expect is_name(each("P", "9", "a-b_c.d")) and not is_name(each("", ".a", "_a", "a b", "a,b", "é"))
