import ./outcomes { rebuild }
import ./samples { customer, form }

fn ids(text: Str) -> List<Text> { parse(text).keys() }

test "a list has one id on each line, and no header" {
  expect ids("customer\nqa1\nqa2\nqa1") == ["customer", "qa1", "qa2"]
}

test "padding, blank lines, Windows line endings and a byte order mark are ignored" {
  expect ids("{each("", "\u{feff}")} \tqa1\t \r\n\r\n \t\n\nqa2\r\n") == ["qa1", "qa2"]
  expect ids(each("", "\u{feff}", "\n", " \t\r\n")) == []
}

fn refusal(text: Str) -> Text {
  _ = parse(text) catch e { return "{e.line}: {e.reason}" }
  "accepted"
}

test "the first id that shows damage is refused, wherever in it the damage is" {
  (damage, sign) = each(
    (",", "a comma"),
    ("\"", "a double quote"),
    ("\u{0}", "a control character"),
    ("\u{c}", "a control character"),
    ("\u{1f}", "a control character"),
    ("\u{7f}", "a control character"),
    ("\u{9f}", "a control character"),
    ("\u{feff}", "a byte order mark"),
    ("\u{a0}", "a no-break space"),
  )
  id = each("{damage}qa1", "qa{damage}1", "qa1{damage}", "{damage}")
  expect refusal("ann\r\n\n{id}\nbob,\n") == "3: the id contains {sign}"
}

test "a tab, a CR or a byte order mark is refused unless it's trimmed" {
  expect refusal(each("qa\t1", "a\rb", "qa1\r", "qa1\r\r\n", "qa1\r \n"))
    == "1: the id contains a control character"
  expect refusal(each("\u{feff}\u{feff}qa1", " \u{feff}qa1"))
    == "1: the id contains a byte order mark"
}

test "anything else is part of the id" {
  id = each("test user", "QA1", "# staff", "zoë", "o'neil", "a;b", "~¡", "Šà€", "a\u{200c}b")
  expect ids("{id}\n") == [Text(id)]
}

test "listed accounts are removed, and those who saw both designs are named" {
  both = "download phone new, view phone, view tablet"
  ann = customer("assign new, {both}, send", "ann")
  var outcomes = rebuild(form(), [
    ann,
    customer("assign new, {both}", "qa1"),
    customer("assign new, view phone", "qa2"),
    customer("assign old", "qa3"),
    customer(both, "qa4"),
  ])
  expect leave_out(edit outcomes, parse("qa4\nqa3\nqa2\nqa1\nnobody")) == ["qa1", "qa4"]
  expect outcomes == rebuild(form(), [ann])
}
