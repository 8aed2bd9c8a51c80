import tasks
import ./samples { form, header, read_files, second }

fn refusal(file: Str) -> Text {
  _ = read_files([file]) catch e { return "{e.line}: {e.reason}" }
  "accepted"
}

fn row_refusal(cells: Str) -> Text { refusal("{header}1970-01-01T00:00:01Z,{cells}\n") }

const one_of_each = """
  time,customer,device,event,name,design
  1970-01-01T00:00:01Z,ann,phone,view,pay,
  1970-01-01T00:00:01Z,ann,phone,action,send,
  1970-01-01T00:00:01Z,ann,phone,download,form,old
  1970-01-01T00:00:01Z,ann,tablet,download,form,
  1970-01-01T00:00:01Z,ann,phone,launch,,
  1970-01-01T00:00:01Z,ann,,assign,form,new
  """

test "events at one instant are ordered by their kind, and then as they were read" {
  expect read_files([one_of_each]).customers[0].events.map(event => event.what) == [
    :assign("form", :trial),
    :launch("phone"),
    :download("phone", "form", :control),
    :download("tablet", "form", none),
    :action("send"),
    :view("phone", "pay"),
  ]
}

test "files are merged by time, whatever their offsets, columns and line endings" {
  plain = "{header}1970-01-01T00:00:09Z,bob,,action,send,\n1970-01-01T00:00:02Z,ann,,action,send,"
  exported = "\u{feff}Event, Name,Design,Device,Customer,Time,Region\r\n"
    + "action,cancel,,, bob ,1970-01-01T01:00:03+01:00,EU\r\n"
  customers = read_files([plain, exported]).customers
  expect customers.map(customer => customer.id) == ["ann", "bob"]
  expect customers[1].events.map(event => event.time) == [second(3), second(9)]
}

test "names and ids keep their case" {
  customers = read_files([one_of_each, one_of_each.replace("ann", "Ann")]).customers
  expect customers.map(customer => customer.id) == ["Ann", "ann"]

  capitalized = one_of_each.replace("phone", "Phone").replace("pay", "Pay").replace("send", "Send")
  expect read_files([capitalized]).customers[0].events.map(event => event.what) == [
    :assign("form", :trial),
    :launch("Phone"),
    :download("Phone", "form", :control),
    :download("tablet", "form", none),
    :action("Send"),
    :view("Phone", "Pay"),
  ]
  expect read_files([one_of_each.replace("form", "Form")]).coverage.unknown_experiments.keys()
    == ["Form"]
  expect row_refusal("ann,,assign,form,New") == `2: the design "New" isn't old or new`
}

test "a log that's given twice has each event twice" {
  expect read_files([one_of_each, one_of_each]).customers.map(each => each.events.size) == [12]
}

test "rows for other experiments are counted" {
  row = "1970-01-01T00:00:01Z,ann,phone,download,logo,blue\n"
  logs = read_files([header + row + row.replace("download", "assign")])
  expect logs.coverage.unknown_experiments == Map.of_pairs([("logo", 2)])
  expect logs.customers.is_empty()
}

test "a row that can't be replayed is refused, with its line" {
  expect row_refusal(",,action,send,") == "2: the customer is missing"
  expect row_refusal("ann,,{each("view,pay", "launch,", "download,form")},")
    == "2: the device is missing"
  expect row_refusal("ann,phone,{each("view", "action", "download")},,") == "2: the name is missing"
  expect row_refusal("ann,,assign,form,") == "2: the design is missing"
  expect row_refusal("ann,phone,{each("assign", "download")},form,blue")
    == `2: the design "blue" isn't old or new`
  expect row_refusal("ann,phone,view,pay,new")
    == "2: only an assign or a download can have a design"
  expect row_refusal("ann,phone,tap,pay,").starts_with(`2: the event "tap" isn't`)
  expect row_refusal("ann,phone").starts_with("2: ")
  expect refusal("{header}\n2027-01-04T09:30:00,ann,,action,send,").starts_with("3: the time")
}

test "a file needs every column, once" {
  expect refusal("time,customer,device,event,name\n") == `1: there's no column named "design"`
  expect refusal("Time,{header}").starts_with("1: ")
  expect refusal("") == `1: there's no column named "time"`
}

test "a damaged file is read or refused" (position: u16, new_byte: u8?) {
  var bytes = copy one_of_each.bytes
  index = Int(position) % bytes.size
  if new_byte is some(byte) { bytes[index] = byte } else { bytes.truncate(index) }
  _ = tasks.isolated(limits: tasks.Limits { cpu: :total(1s) }, () => refusal(bytes.utf8_lossy()))
}

test "a leap second is refused, since it would be read as the second after it" {
  action = "2016-12-31T23:59:60.5Z,ann,,action,send,\n"
  view = "2017-01-01T00:00:00.2Z,ann,phone,view,pay,\n"
  expect refusal(header + action + view)
    == `2: the time "2016-12-31T23:59:60.5Z" is in a leap second, which isn't supported`
}

test "a header below blank lines is refused with its own line" {
  expect refusal("\n\ntime,customer,device,event,name\n") == `3: there's no column named "design"`
  expect refusal("\n\n{each("Time", "time")},{header}") == "3: two columns have the same name"
}

test "a row is read under its own experiment, wherever that is in the file" {
  described = List.filled_by(5, n => Experiment { ..form(), name: "e{n}", trial: "new{n}" })
  n = each(0..5)
  logs = read_files(["{header}1970-01-01T00:00:01Z,ann,,assign,e{n},new{n}\n"], described)
  expect logs.customers[0].events.map(event => event.what) == [:assign("e{n}", :trial)]
}

// Takes each file's rows, and returns how many of them are repeats.
fn repeats(files: [Text]) -> List<Int> {
  read_files(files.map(rows => header + rows)).files.map(file => file.repeats)
}

const sent = "1970-01-01T00:00:01Z,ann,phone,action,send,\n"

test "a repeat can have another device, another way to write its time, and any name" {
  expect repeats([sent, sent.replace("phone", each("phone", "tablet", ""))]) == [0, 1]
  expect repeats([sent, sent.replace("00:00:01Z", each("01:00:01+01:00", "00:00:01.000Z"))])
    == [0, 1]
  expect repeats([sent.replace("send", "sign_out"), sent.replace("send", "sign_out")]) == [0, 1]
}

test "an action with another customer, name or instant isn't a repeat" {
  expect repeats([sent, sent.replace("ann", each("bob", "Ann"))]) == [0, 0]
  expect repeats([sent, sent.replace("send", each("cancel", "Send"))]) == [0, 0]
  expect repeats([sent, sent.replace("01Z", each("01.000001Z", "01+01:00"))]) == [0, 0]
}

test "only actions are repeats" {
  rows = one_of_each.trim_prefix(header)
  expect repeats([rows, rows]) == [0, 1]
  expect repeats([sent.replace("action", "view"), sent]) == [0, 0]
}

test "each row that any earlier file has is a repeat, but equal rows in one file aren't" {
  expect repeats([sent.repeat(3), sent]) == [0, 1]
  expect repeats(["", sent.repeat(2), "", sent.repeat(3), sent]) == [0, 0, 0, 3, 1]
}

fn multiline_rows(file: Str) -> List<Int> { read_files([file]).files[0].multiline_rows }

test "a row with cells of several lines is found once, at the line where it begins" {
  two_cells = "1970-01-01T00:00:01Z,\"a\nb\",\"c\r\n\r\nd\",launch,,\n"
  unknown = "1970-01-01T00:00:01Z,ann,,assign,logo,\"red\n\"\n"
  expect multiline_rows("{header}\n{two_cells}{sent}{unknown}") == [3, 8]
  expect multiline_rows("\n\"time\n\"{header.trim_prefix("time")}{sent}") == [2]
}

test "blank lines, quotes and a CR alone don't make a cell of several lines" {
  expect multiline_rows("\n{header}\n\r\n{sent.replace("phone", "\"a,\"\"b\rc\"")}\n\n") == []
}
