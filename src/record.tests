import ./fall

fn new_record() -> Record {
  order = Order { fall: fall.parse("mild,wet:2"), seed: 1, radius: 8, min_difference: 15, tries: 9 }
  Record.new(Settings { order, pixels: 8 })
}

fn Record.serve(edit self, card: Card, attempt: Int) {
  order = @first_run.order
  flake = order.flake_of(card, attempt) else panic("the order has this try")
  gift = Gift { card, file_name: card.file_name(), order, attempt, outline: flake.outline }
  @begin_delivery(gift, draft: 7)
}

test "a record reads back, unless any byte is changed, cut off or added" {
  var record = new_record()
  for card in record.enroll(cards.from_list("Zoë\nBo")) { record.serve(card, 2) }
  saved = record.encode()
  found = decode(saved) else panic("the record can't be read")
  expect found == record and found.people.keys() == record.people.keys()

  expect decode(saved + [0]) is none
  for at in 0..saved.size {
    var damaged = copy saved
    damaged[at] ^= 1
    expect decode(damaged) is none and decode(saved[..at]) is none
  }
}

test "two records have the same entries if they differ in nothing but their delivery" {
  var record = new_record(), reordered = new_record()
  listed = record.enroll(cards.from_list("Ann\nBo"))
  _ = reordered.enroll(cards.from_list("Bo\nAnn"))
  expect not record.has_same_entries(new_record()) and not record.has_same_entries(reordered)
  expect not new_record().has_same_entries(Record.new(Settings { ..record.first_run, pixels: 9 }))

  var drafted = copy record
  drafted.serve(listed[0], 1)
  var settled = copy drafted
  settled.end_delivery(was_given: true)
  expect drafted.has_same_entries(settled) and not drafted.has_same_entries(record)
}
