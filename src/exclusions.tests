fn ids(text: Str) -> List<Text> { parse(text).keys() }

test "a list has one id on each line, and no header" {
  expect ids("customer\nqa1\nqa2\nqa1") == ["customer", "qa1", "qa2"]
}

test "padding, blank lines, Windows line endings and a byte order mark are ignored" {
  expect ids("{each("", "\u{feff}")} \tqa1\t \r\n\r\n \t\n\nqa2\r\n") == ["qa1", "qa2"]
  expect ids(each("", "\u{feff}", "\n", " \t\r\n")) == []
}

test "anything else is part of the id" {
  id = each("test user", "QA1", "a,b", `"qa1"`, "# staff", "zoë", "\u{a0}qa1", "qa1\u{c}", "a\rb")
  expect ids("{id}\n") == [Text(id)]
}
