test "an address reads back as it was written" {
  address = Address { year: 1950, filters: [:region(:gull), :length(:small)] }
  expect address.query() == "year=1950&only=gull-islands.under-10-mm"
  expect Address.parse(address.query()) == address
}

expect Address.parse("year=soon&only=plaid") == Address {}
expect Address.parse("year=1066&only=red..red") == Address { year: 1901, filters: [:color(:red)] }

test "any text on a label survives the address" (name: Text, date: Text) {
  address = Address { screen: :tracer, written: Label { name, date } }
  expect Address.parse(address.query()) == address
  expect "{address.href()}" == "/?{address.query()}"
}
