import ./fall

fn new_record() -> Record {
  order = Order { fall: fall.parse("mild,wet:2"), seed: 1, radius: 8, min_difference: 15, tries: 9 }
  Record.new(Settings { order, pixels: 8 })
}

fn Record.numbers_for(edit self, list: Str) -> List<Int> {
  @enroll(cards.from_list(list)).map(card => card.number)
}

fn Record.serve(edit self, card: Card, attempt: Int) {
  order = @first_run.order
  flake = order.flake_of(card, attempt) else panic("the order has this try")
  @add(Gift { card, file_name: card.file_name(), order, attempt, outline: flake.outline }, draft: 7)
}

test "people keep their numbers wherever they stand, and newcomers get the next ones" {
  var record = new_record()
  expect record.numbers_for("Ann\nBo\nAnn") == [1, 2, 3]
  expect record.numbers_for("Cy\nAnn\nann") == [4, 1, 5]
  expect record.numbers_for("Ann\nAnn\nAnn\nBo\nCy") == [1, 3, 6, 2, 4]
}

test "a record reads back, unless any byte is changed, cut off or added" {
  var record = new_record()
  for card in record.enroll(cards.from_list("Zoë\nBo")) { record.serve(card, 2) }
  saved = record.encode()
  found = decode(saved) else panic("the record can't be read")
  expect found == record and found.people.keys() == record.people.keys()

  expect decode(saved + [0]) is none
  for at in 0..saved.size {
    var damaged = copy saved
    damaged[at] ^= 1
    expect decode(damaged) is none and decode(saved[..at]) is none
  }
}
