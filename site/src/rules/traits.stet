// What can be seen of a beetle on its pin.

pub table Shape | label: Str {
  round         | "Round"
  oval          | "Oval"
  stout         | "Stout"
  pear          | "Pear-shaped"
  slender       | "Slender"
}

pub table Color | label: Str {
  green         | "Green"
  blue          | "Blue"
  violet        | "Violet"
  red           | "Red"
  copper        | "Copper"
  gold          | "Gold"
  black         | "Black"
}

pub table Markings | label: Str {
  plain            | "Unmarked"
  spots            | "Spotted"
  stripes          | "Striped"
  bands            | "Banded"
  chevrons         | "Chevroned"
  eyespots         | "Eye-spotted"
}

pub table Antennae | label: Str {
  thread           | "Threadlike"
  whip             | "Whiplike"
  club             | "Clubbed"
  comb             | "Combed"
  fan              | "Fanned"
}

pub table Head | label: Str {
  bare         | "Bare"
  horn         | "Horned"
  jaws         | "Big-jawed"
  snout        | "Snouted"
}

pub table Length | label: Str {
  small          | "Under 10 mm"
  medium         | "10 to 20 mm"
  large          | "Over 20 mm"
}

pub data Traits {
  shape: Shape,
  color: Color,
  markings: Markings,
  antennae: Antennae,
  head: Head,
  length: Length,
}
