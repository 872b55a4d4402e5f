test "an address reads back as it was written" {
  address = Address { year: 1950, filters: [:region(:gull), :length(:small)] }
  expect address.query() == "year=1950&only=gull-islands.under-10-mm"
  expect Address.parse(address.query()) == address
}

expect Address.parse("year=soon&only=plaid") == Address {}
expect Address.parse("year=1066&only=red..red") == Address { year: 1901, filters: [:color(:red)] }

test "any text on a label survives the address" (
  name: Text,
  date: Text,
  allows_older_books: Bool,
  row: Text?,
) {
  address = Address { screen: :tracer, written: Label { name, date, allows_older_books }, row }
  expect Address.parse(address.query()) == address
  expect "{address.href()}" == "/?{address.query()}"
}

// The proofs don't look at the catalog's epithets, and a beetle called "index" would have no page.
test "every species has an address that leads to its own page" {
  for form in fauna.name_bearers {
    address = Address { screen: :species(form) }
    expect Address.of_link("{address.href()}") == address
  }
}

expect Address.of_link("/?year=1950#notes?only=red") == Address { year: 1950 }
expect Address.of_link(each("/", "/#?year=1950")) == Address {}

test "an address that was typed by hand can't settle a label by genus or author" {
  expect Address.parse("name=x&seen=chrysalba.red.voss.blue").written?.evidence
    == [Feature.color(:blue)]
}

test "an address allows for older books only if it says so" {
  expect Address.parse("name=x&books=older").written?.allows_older_books == true
  expect Address.parse(each("name=x&date=1925", "name=x&books=no")).written?.allows_older_books
    == false
}
