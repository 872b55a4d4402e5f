import ./fauna { holders_of, form_named }

fn story_of(epithet: Str) -> List<Text> {
  holders_of(form_named(epithet) else panic("no such beetle")).map(chapter)
}

expect story_of("montana") == [
  "Enters the books as *Aurelissa picta*",
  "Split off as *Aurelissa montana*",
  "Merged under *Aurelissa insularis*",
  "Split off as *Aurelissa montana*",
]

expect story_of("rubella") == [
  "Enters the books as *Limnaria ignea*",
  "Moves, becoming *Vesperina ignea*",
  "Regrouped under *Vesperina aurora*",
]

expect story_of("picta")[1] == "Stays *Aurelissa picta* in a split"
expect story_of("marchettii")[1] == "Renamed *Noctivella marchettii*"
expect in_words(["a"]) == "a" and in_words(["a", "b", "c"], conjunction: "or") == "a, b or c"

test "a routine note says which names were split off or sunk" {
  // These are the jewel beetles' concepts of 1922 and 1948.
  expect routine_deed([2, 3]) == "splits *montana* from *picta*, which now means less than it did"
  expect routine_deed([5]) == "sinks *montana* into *insularis*, which has priority"
}
