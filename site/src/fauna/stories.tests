import ./fauna { population_named }

fn story_of(epithet: Str) -> Text {
  biography(population_named(epithet) else panic("no such beetle"))
}

expect story_of("montana")
  == "It entered the books in 1901 as *Aurelissa picta*. "
    + "In 1922 it was split off as *Aurelissa montana*. "
    + "In 1948 it was merged with another species under *Aurelissa insularis*. "
    + "In 1995 it was split off as *Aurelissa montana*."

expect story_of("rubella")
  == "It entered the books in 1917 as *Limnaria ignea*. "
    + "In 1953 a change of genus made it *Vesperina ignea*. "
    + "In 1983 the lines were redrawn, and it fell under *Vesperina aurora*."

expect story_of("picta").contains("In 1922 it kept that name through a split.")
expect story_of("marchettii").contains("In 1957 it was renamed *Noctivella marchettii*.")
expect story_of("obscura").ends_with("Nobody has seen a reason to change that.")
expect in_words(["a"]) == "a" and in_words(["a", "b", "c"], conjunction: "or") == "a, b or c"

test "a routine note says which names were split off or sunk" {
  // These are the jewel beetles' concepts of 1922 and 1948.
  expect routine_deed([2, 3]) == "splits *montana* from *picta*, which now means less than it did"
  expect routine_deed([5]) == "sinks *montana* into *insularis*, which has priority"
}
