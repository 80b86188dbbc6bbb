test "names are numbered as they first appear" (added: List<Text>, others: List<Text>) {
  var names = Names.with_room_for(2 * added.size), model = List<Text>()
  for _ in 0..2 {
    for name in added {
      if not model.has(name) { model.push(name) }
      expect names.add(name) == model.find(name)
    }
  }

  for name in others { expect names.find(name) == model.find(name) }
}

test "names that differ only in one byte or in size are told apart" {
  var all = List<Text>()
  for size in 0..=40 {
    all.push("a".repeat(size))
    for at in 0..size { all.push("{"a".repeat(at)}b{"a".repeat(size - at - 1)}") }
  }

  var names = Names.with_room_for(all.size)
  for number, name in all {
    expect names.find(name) is none
    expect names.add(name) == number
  }
}
