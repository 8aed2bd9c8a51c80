import ./samples { customer, second }

fn count_before_assignment(gap: Duration) -> Int? {
  download = Event { time: second(100) - gap, what: :download("phone", "form", none) }
  assignment = Event { time: second(100), what: :assign("form", :trial) }
  count_early_downloads([Customer.new("ann", [download, assignment])]).get("form")
}

test "a download is early by anything from a microsecond to 60 seconds" {
  expect count_before_assignment(each(1us, 1s, 60s)) == 1
  expect count_before_assignment(each(0s, 60s + 1us, 24h)) is none
}

test "each blank download counts, on any device and of any customer" {
  ann = customer("download phone, download phone, download tablet, assign new")
  bob = customer("download phone, assign old, assign new", "bob")
  expect count_early_downloads([ann, bob]) == Map.of_pairs([("form", 4)])
}

test "a download isn't early if it has a design, or no first assignment of its own after it" {
  script = each("download phone new, assign new", "assign old, download phone, assign new")
  expect count_early_downloads([customer(script)]).is_empty()
  expect count_early_downloads([customer("download phone"), customer("send, assign new", "bob")])
    .is_empty()
}
