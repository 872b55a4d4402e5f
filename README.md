# Beetle Names Through Time

A catalog of 288 invented beetles, which have gone by 458 names since 1901. It traces the name on an
old specimen label through every split, merger and move, to what it could be today.

It's a web page with no server, written in Stet. Stet's pages are experimental, and this one has
only been tried in Chromium.

    stet run --watch    # serves it at http://127.0.0.1:8080, and needs Node 22.15 or later
    stet test           # some of the tests need Chromium
    stet prove
    stet release        # writes the site to site/dist

## Using it

- **Browse** by genus, region, traits and author. Drag the year, or press play, to see the catalog
  as it stood then.
- **Open a beetle** for its portrait, its range and the ribbon chart of its name.
- **Trace a label** by its name and date, from the front page or a beetle's. The ribbons that it
  could have followed light up, and its candidates appear side by side. Say where the specimen was
  caught, or what it looks like, to settle it. Try *Aurelissa picta* in 1908, and then in 1925.
- **Look up any name** in the index.

The year, the filters and the label are in the address, so they can be bookmarked or shared.

## Dates on labels

A date has a clear year only if it holds one four-digit year and, beside that, at most a day and a
month, as in "14.vii.1925", "1925-07-14" or "3rd Aug 1925".

- A day is a number from 1 to 31, perhaps with "st", "nd", "rd" or "th".
- A month is a number or a Roman numeral from 1 to 12, or an English name, its first three letters
  or "Sept". Case and accents don't matter.
- Spaces, full stops, commas, slashes and hyphens may stand between them, and one has to set off the
  year, so "Aug1925" is unclear. A full stop or a comma may end the date.
- Any other word or mark makes the date unclear, as in "before 1925", "c. 1923" or "1925?". So does
  a year after today, or a span, even an open one such as "1925-".
- If just one plain number follows the year, and it's greater than the year's last two digits, it's
  taken to end a span. So "1923-25" is unclear, and so are "1905-07" and "1925 July 30".

An unclear date follows every meaning of the name, as a missing one does. The page says so, and that
you can type the year alone if you're sure of it.

**The rule's limit** is that it goes by a date's form. It doesn't work out what "before" or "about"
covers, so "after 1925" may show candidates that only an older label could have. And a short span
that passes for a year and a month or day, such as "1923-5" or "1998-02", is read as that.

## The rules that it keeps

These are proved, of the functions that the page calls.

- **An old name leads to all its candidates.** They're exactly those of today's species that some
  chain of revisions reaches, and there's always at least one. If the specimen belonged to one of
  the meanings that the label's name and date allow, its true species is among them.
- **A label traced with no year loses nothing.** It has every candidate that any year would give it.
- **An ambiguous label stays ambiguous.** It's settled exactly when one candidate fits the locality
  and traits that were given, and no other does. No candidate that fits is dropped.
- **Counts match the year.** The catalog lists each species that was accepted in the year and fits
  the filters, once. A choice's count is the number of species that have it, among those that the
  other facets' filters leave.
- **Synonyms are never counted twice.** No listed species is an older name for another, and no two
  hold the same population of beetles.
- **Changing the year changes nothing else** in the page's state, so the filters stay.

The proofs rely on the history being sound: every name that ends has a successor, and beetles are
only handed on by revisions. That's checked for the whole catalog each time the page is built.

These are only tested:

- Reading a typed name and date, which includes that an unclear date is traced with no year, and
  reading and writing the address.
- That the invented species get the right names, ranges and traits, and which facet each trait is in.
- All that's drawn or worded, which includes the lit ribbons, the called-out differences, the maps
  and the index, and that the controls call the proved functions with the right values.

## Where the brief is silent

- A label means what its name meant in its year. In the year of a revision, that's both meanings.
  With no clear year, or one when the name wasn't in use, it's every meaning that the name has had.
- A name that was merged and later split leads to every part of the split, even if it was revived.
- An author on a label rules nothing out. A misspelled or abbreviated name gets suggestions, and is
  never guessed.
- Evidence that fits no candidate rules none out, and the page says so. Entering a label clears the
  last one's evidence. Some twins can't be settled at all.
- A variable species counts once under each of its traits, and fits any mix of them. Choices within
  one facet widen the list, and those in different facets narrow it.
- The author filter goes by who first described the species. "Today" is 2027.

## The code

| In site/src | |
|-|-|
| rules/ | The history, tracing, verdicts and counts, with their claims. Begin at history.stet. |
| fauna/ | The invented world: 24 monographs, six tangles written by hand, and a seeded generator for the rest. |
| drawing/ | The geometry of the beetles, the map and the ribbons. |
| views/ | The screens, each with its style sheet. |
| address.stet, place.stet | The page's state. |

It uses Stet's look, icons, combobox and data table. Three parts that might have fitted were left.
The candidates aren't a data table, since each is a column of pictures with nothing to sort. The
chart scrolls, and isn't a zoomable, so that its notes can be read on a phone without zooming. The
screens are links, and not tabs, since each has its own address.
