const green = Traits {
  shape: :oval,
  color: :green,
  markings: :plain,
  antennae: :club,
  head: :bare,
  length: :small,
}

// The younger name is the first form's, so that priority can't be mistaken for position.
fn merged_pair() -> Chronicle {
  var chronicle = Chronicle()
  young = chronicle.add_form("junior", [:gull], Traits { ..green, color: :blue })
  elder = chronicle.add_form("senior", [:wood], green)
  chronicle.revise(:thorne_1901, :aurelissa, [[elder]])
  chronicle.revise(:voss_1911, :aurelissa, [[young]])
  chronicle.revise(:grimsdale_1948, :chrysalba, [[young, elder]])
  chronicle
}

fn cited(concept: Concept) -> Text { "{concept.name.binomial()} {concept.name.citation()}" }

test "a merger keeps the older name, and has the range and the traits of both" {
  concepts = merged_pair().concepts
  expect cited(concepts[2]) == "Chrysalba senior (Thorne, 1901)"
  expect concepts[2].parents == [0, 1]
  expect concepts[0].until == 1948 and concepts[1].until == 1948
  expect concepts[2].features.map(feature => feature.label()).join(", ")
    == "Chrysalba, Great Wood, Gull Islands, Green, Blue, Unmarked, Oval, Clubbed, Bare, Under 10 mm, Thorne"
}

test "a split revives a sunken name, with its first author" {
  var chronicle = merged_pair()
  chronicle.revise(:desai_1995, :chrysalba, [[0], [1]])
  expect chronicle.concepts[3..].map(cited)
    == ["Chrysalba junior (Voss, 1911)", "Chrysalba senior (Thorne, 1901)"]
  expect chronicle.revisions[3].ended == [2] and chronicle.revisions[3].begun == [3, 4]
}

test "a replacement name belongs to whoever coined it" {
  var chronicle = merged_pair()
  chronicle.replace_epithet(0, "nova")
  chronicle.revise(:desai_1995, :chrysalba, [[0], [1]])
  expect cited(chronicle.concepts[3]) == "Chrysalba nova Desai, 1995"
}
