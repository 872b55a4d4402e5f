// The tangled histories, which are written by hand. Asterisks in a note mark the italics.
import ../rules/traits { Antennae, Color, Head, Length, Markings, Shape, Traits }
import ./chronicle { Chronicle }

// Each tangle has a label that shows it off.
pub table Tangle | binomial: Str        | dated: Int | title: Str {
  jewels         | "Aurelissa picta"    | 1908       | "One name, four beetles"
  namesakes      | "Noctivella obscura" | 1941       | "The name that was used twice"
  couple         | "Aurelissa vidua"    | 1925       | "The widow who was a king"
  crossing       | "Limnaria aurora"    | 1936       | "Sorted by the wrong trait"
  round_trip     | "Guttella argus"     | 1912       | "There and back again"
  twins          | "Nasuvia gemina"     | 1964       | "Twins that no lens can part"
}

pub fn write_tangles(edit chronicle: Chronicle) {
  jewels(edit chronicle)
  namesakes(edit chronicle)
  couple(edit chronicle)
  crossing(edit chronicle)
  round_trip(edit chronicle)
  twins(edit chronicle)
}

fn body(
  shape: Shape,
  color: Color,
  markings: Markings,
  antennae: Antennae,
  head: Head,
  length: Length,
) -> Traits {
  Traits { shape, color, markings, antennae, head, length }
}

// A part of one species is split off, lumped with another, and split off again.
fn jewels(edit book: Chronicle) {
  green = body(:oval, :green, :spots, :thread, :bare, :medium)
  blue = Traits { ..green, color: :blue }
  picta = book.add_form("picta", [:wood, :coast], green)
  montana = book.add_form("montana", [:mountains, :wood], Traits { ..green, markings: :stripes })
  insularis = book.add_form("insularis", [:gull], blue)
  fumosa =
    book.add_form("fumosa", [:cinder, :coast], Traits { ..blue, markings: :bands, antennae: :comb })

  book.revise(
    :thorne_1901,
    :aurelissa,
    [[picta, montana]],
    note: "Thorne gives one name to every green jewel beetle in his cabinet.",
  )
  book.revise(
    :voss_1911,
    :aurelissa,
    [[insularis, fumosa]],
    note: "Voss comes home from the islands with a blue one.",
  )
  book.revise(
    :voss_1922,
    :aurelissa,
    [[picta], [montana]],
    note: "“Mr. Thorne cannot tell a stripe from a spot.” From now on *picta* means less than it did.",
  )
  book.revise(
    :voss_1934,
    :chrysalba,
    [[picta]],
    note: "Voss moves the spotted *picta*, alone, to her new genus *Chrysalba*.",
  )
  book.revise(
    :grimsdale_1948,
    :aurelissa,
    [[montana, insularis, fumosa]],
    note: "Grimsdale calls color “an accident of the weather”, and sinks *montana* into *insularis*.",
  )
  book.revise(
    :desai_1995,
    :aurelissa,
    [[montana], [insularis], [fumosa]],
    note: "Desai revives *montana*, and finds a third beetle hiding in Voss’s own series.",
  )
}

// Two authors give the same name to different beetles.
fn namesakes(edit book: Chronicle) {
  black = body(:slender, :black, :plain, :whip, :bare, :large)
  violet = Traits { ..black, color: :violet, markings: :chevrons }
  senior = book.add_form("obscura", [:fells, :mountains], black)
  junior = book.add_form("obscura", [:cinder], violet)
  lucerna = book.add_form("lucerna", [:coast, :cinder], Traits { ..violet, markings: :bands })
  book.revise(
    :thorne_1906,
    :noctivella,
    [[senior]],
    note: "Thorne names a black longhorn from the north, in a footnote.",
  )
  book.revise(
    :marchetti_1930,
    :noctivella,
    [[junior, lucerna]],
    note: "At sea without a library, Marchetti picks the very same name for a different beetle.",
  )
  book.replace_epithet(junior, "marchettii")
  book.revise(
    :okafor_1957,
    :noctivella,
    [[junior, lucerna]],
    note: "After 27 years, Okafor reads the footnote. The younger *obscura* becomes *marchettii*.",
  )
  book.revise(
    :lindqvist_1972,
    :filivora,
    [[junior], [lucerna]],
    note: "Lindqvist moves it to *Filivora*, and splits off the banded ones.",
  )
}

// The two sexes of one species are described in different genera.
fn couple(edit book: Chronicle) {
  male = body(:stout, :copper, :plain, :fan, :horn, :large)
  vidua = book.add_form("vidua", [:plains, :coast], Traits { ..male, head: :bare, shape: :oval })
  rex = book.add_form("rex", [:plains, :coast], male)
  regulus = book.add_form("regulus", [:marshes], Traits { ..male, color: :red, length: :medium })
  book.revise(
    :thorne_1901,
    :cornavia,
    [[rex, regulus]],
    note: "Thorne crowns the great horned beetle of the plains. Oddly, he only ever finds males.",
  )
  book.revise(
    :pellew_1917,
    :aurelissa,
    [[vidua]],
    note: "Pellew calls a hornless beetle “the widow”, since he only ever finds females.",
  )
  book.revise(:okafor_1961, :taurella, [[rex, regulus]])
  book.revise(
    :quayle_1983,
    :taurella,
    [[vidua, rex, regulus]],
    note: "Quayle rears a widow’s eggs in her airing cupboard. Half of them hatch as kings.",
  )
  book.revise(
    :nyberg_2021,
    :taurella,
    [[vidua, rex], [regulus]],
    note: "The small red “runts” of the marshes turn out to be a species of their own.",
  )
}

// Two species are dealt out again, so that each name keeps only half of its beetles.
fn crossing(edit book: Chronicle) {
  gold = body(:slender, :gold, :stripes, :comb, :bare, :medium)
  red = Traits { ..gold, color: :red }
  aurora = book.add_form("aurora", [:marshes], gold)
  flava = book.add_form("flava", [:wood], Traits { ..gold, antennae: :club })
  rubella = book.add_form("rubella", [:plains, :marshes], red)
  ignea = book.add_form("ignea", [:wood, :fells], Traits { ..red, antennae: :club })
  book.revise(
    :thorne_1906,
    :limnaria,
    [[aurora, flava]],
    note: "All the gold ones are *aurora*, says Thorne.",
  )
  book.revise(
    :pellew_1917,
    :limnaria,
    [[ignea, rubella]],
    note: "All the red ones are *ignea*, says Pellew.",
  )
  book.revise(
    :grimsdale_1953,
    :vesperina,
    [[aurora, flava], [rubella, ignea]],
    note: "Grimsdale abolishes the genus *Limnaria* in a single sentence.",
  )
  book.revise(
    :quayle_1983,
    :vesperina,
    [[aurora, rubella], [flava, ignea]],
    note: "Gold and red hatch from one brood. Quayle keeps both names, but draws the line by the antennae instead.",
  )
}

// A species changes genus three times, and so has the same name twice with different meanings.
fn round_trip(edit book: Chronicle) {
  red = body(:round, :red, :eyespots, :club, :bare, :small)
  argus = book.add_form("argus", [:coast, :plains], red)
  pavonina = book.add_form("pavonina", [:wood, :coast], Traits { ..red, color: :blue })
  caeca = book.add_form("caeca", [:gull], Traits { ..red, markings: :spots })
  book.revise(:thorne_1901, :guttella, [[argus, pavonina, caeca]])
  book.revise(
    :pellew_1926,
    :ocellina,
    [[argus, pavonina, caeca]],
    note: "Pellew builds a new genus around its eyespots.",
  )
  book.revise(
    :marchetti_1939,
    :ocellina,
    [[argus], [pavonina], [caeca]],
    note: "Marchetti sees three species where Pellew saw one.",
  )
  book.revise(
    :grimsdale_1953,
    :guttella,
    [[argus, pavonina], [caeca]],
    note: "Grimsdale sends them all back to *Guttella*, and loses *pavonina* on the way.",
  )
  book.revise(
    :desai_2004,
    :ocellina,
    [[argus], [pavonina]],
    note: "DNA vindicates Pellew’s genus and Marchetti’s species. Only *caeca* stays behind.",
  )
}

// Two species look the same, and one region has both.
fn twins(edit book: Chronicle) {
  weevil = body(:pear, :violet, :bands, :club, :snout, :small)
  gemina = book.add_form("gemina", [:fells, :mountains], weevil)
  occulta = book.add_form("occulta", [:plains, :mountains], weevil)
  book.revise(
    :voss_1911,
    :nasuvia,
    [[gemina, occulta]],
    note: "Voss finds them in pairs on thistles, and names them better than she knows.",
  )
  book.revise(:nyberg_2016, :cryptavia, [[gemina, occulta]])
  book.revise(
    :nyberg_2021,
    :cryptavia,
    [[gemina], [occulta]],
    note: "Barcodes reveal two species that look exactly alike. In the Ash Mountains they share a thistle.",
  )
}
