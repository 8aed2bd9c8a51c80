import ./outcomes { rebuild }
import ./samples { customer, form }

fn ids(text: Str) -> List<Text> { parse(text).keys() }

test "a list has one id on each line, and no header" {
  expect ids("customer\nqa1\nqa2\nqa1") == ["customer", "qa1", "qa2"]
}

test "padding, blank lines, Windows line endings and a byte order mark are ignored" {
  expect ids("{each("", "\u{feff}")} \tqa1\t \r\n\r\n \t\n\nqa2\r\n") == ["qa1", "qa2"]
  expect ids(each("", "\u{feff}", "\n", " \t\r\n")) == []
}

test "anything else is part of the id" {
  id = each("test user", "QA1", "a,b", `"qa1"`, "# staff", "zoë", "\u{a0}qa1", "qa1\u{c}", "a\rb")
  expect ids("{id}\n") == [Text(id)]
}

test "listed accounts are removed, and those who saw both designs are named" {
  both = "download phone new, view phone, view tablet"
  ann = customer("assign new, {both}, send", "ann")
  var outcomes = rebuild(form(), [
    ann,
    customer("assign new, {both}", "qa1"),
    customer("assign new, view phone", "qa2"),
    customer("assign old", "qa3"),
    customer(both, "qa4"),
  ])
  expect leave_out(edit outcomes, parse("qa4\nqa3\nqa2\nqa1\nnobody")) == ["qa1", "qa4"]
  expect outcomes == rebuild(form(), [ann])
}
