fn three_junctions() -> Network {
  var network = Network.new()
  network.add_junction(12, "Zaandam")
  network.add_junction(34, "Oostzaan")
  network.add_junction(12, "Súdwest")
  network
}

test "a number is enough only if no other junction has it" {
  network = three_junctions()
  expect network.find(34, none) == 1 and not network.shares_number(1)
  expect network.find(12, none) fails :ambiguous
  expect network.shares_number(0) and network.shares_number(2)
  expect network.find(56, none) fails :unknown
}

test "a place name picks a junction, whatever its case or the way its accents were typed" {
  network = three_junctions()
  expect network.find(12, "ZAANDAM") == 0
  expect network.find(12, "su\u{301}dwest") == 2
  expect network.find(34, "Zaandam") fails :unknown
}

test "two junctions can't have the same number and place" {
  var network = three_junctions()
  expect network.add_junction(12, "zaandam") fails :same_junction_twice
  expect network.junctions.size == 3
}

test "a crossing's name means one crossing" {
  var network = Network.new()
  expect network.add_crossing(:ferry, "Hempont") == 0
  expect network.add_crossing(:bridge, "Zaanbrug") == 1
  expect network.add_crossing(:ferry, "hempont") == 0
  expect network.add_crossing(:bridge, "Hempont") fails :other_kind_of_crossing
}

test "a link is found from both of its ends" {
  var network = three_junctions()
  network.add_link(Link { from: 0, to: 1, meters: 500 })
  network.add_link(Link { from: 2, to: 1, meters: 700, is_one_way: true })
  expect network.links_at(0) == [0] and network.links_at(1) == [0, 1]
}
