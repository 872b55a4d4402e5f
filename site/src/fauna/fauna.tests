import ../rules/trace { candidates, meanings }

fn today(binomial: Str, dated: Int?) -> Text {
  candidates(fauna.history, meanings(fauna.history, binomial, dated)).map(binomial_of).join(", ")
}

test "the jewel beetle's name means less after 1922" {
  expect today("Aurelissa picta", 1908)
    == "Chrysalba picta, Aurelissa montana, Aurelissa insularis, Aurelissa fumosa"
  expect today("Aurelissa picta", 1923) == "Chrysalba picta"
}

test "a name that two authors used is ambiguous only while both used it" {
  expect today("Noctivella obscura", each(1929, 1958)) == "Noctivella obscura"
  expect today("Noctivella obscura", 1941)
    == "Noctivella obscura, Filivora marchettii, Filivora lucerna"
}

test "a name that came back has a new meaning" {
  expect today("Guttella argus", 1912) == "Guttella caeca, Ocellina argus, Ocellina pavonina"
  expect today("Guttella argus", 1960) == "Ocellina argus, Ocellina pavonina"
}

expect today("Aurelissa vidua", 1925) == "Taurella rex, Taurella regulus"
expect today("Limnaria ignea", 1936) == "Vesperina aurora, Vesperina ignea"
expect today("Nasuvia gemina", 1964) == "Cryptavia gemina, Cryptavia occulta"
