# Beetle Names Through Time

This page helps a museum curator find out what the name on an old specimen label means today. Over a
century, authors have split species, merged them and moved them to other genera, so one name may
have meant different beetles in different years. The page follows a name through those revisions to
every species that it could be now, for one label or for a whole drawer of them.

The beetles are invented. There are 288 species today, and they have gone by 458 names in 24 books
since 1901. "Today" is 2027.

## Start it

It's a web page with no server, written in Stet. Stet's pages are experimental, and this one has
only been tried in Chromium.

    stet run --watch    # serves it at http://127.0.0.1:8080, and needs Node 22.15 or later
    stet test           # takes some minutes, and needs Chromium
    stet prove
    stet release        # writes the site to site/dist

It opens on the catalog, which you can filter by genus, region, traits and author. Drag the year
slider, or press play, to see the catalog as it stood in another year. Open a beetle for its
portrait, its range and a chart of its names, or look up any name in the index.

## Trace a label

1. Go to "Trace a label". That screen is called the **tracer**. Enter `Aurelissa picta` and `1908`.
   It answers, "Today it could be any of 4 species". That answer is the **verdict**, and the four
   species are the label's **candidates**.
2. Look at the chart. Each **ribbon** is one **meaning** of a name, which lasts from one revision to
   the next. A **pin** marks what the label could have meant, and the ribbons that it could have
   followed from there are lit. Below, the candidates stand side by side with their differences.
3. Set "Caught in" to Ash Mountains. A locality or a trait that you give is **evidence**. Only one
   candidate fits this, so the label is **settled**: "Today it is *Aurelissa montana*".
4. Enter the same name with `1925`. The species had been split by then, so "Today it is
   *Chrysalba picta*". But the collector may have used an older book, so a **caution** names the
   other three.

## Work through a drawer

Go to "Drawer", paste these lines, and press "Add to the drawer". Each becomes a **row**.

    C3 | Aurelissa picta | 1908
    B2 | Aurelissa vidua | 1925
    A1 | Aurelissa picta | 1925 | Ash Mountains
    D4 | Chrysalba picta | 1950

C3 and B2 are Ambiguous, and A1 Doesn't fit. D4 is **Ready**, which means settled with no caution.

1. Open C3. Set "Caught in" to Great Wood and "Markings" to Striped. It's Ready as
   *Aurelissa montana*.
2. Press "Next to settle", which opens B2. Set "Caught in" to Amber Coast. It's Ready as
   *Taurella rex*.
3. Press it again for A1, and then press "Allow for older books". It's Ready as *Aurelissa montana*.
4. Press "Back to the drawer". The **tally** under the list has an **entry** for each tray that the
   Ready specimens go in, which is headed by a name. Move the slider to 1948 to file them by that
   year's names.

| The tally today | The tally in 1948 |
|-|-|
| *Aurelissa montana* C3, A1 | *Aurelissa insularis* C3, A1 |
| *Chrysalba picta* D4 | *Aurelissa vidua* B2 |
| *Taurella rex* B2 | *Chrysalba picta* D4 |

Today's *Taurella rex* takes in two kinds of beetle that were separate species in 1948. Such a kind
is called a **form**. Forms never change, and books differ only in how they group and name them.
B2's label shows which form it is.

"Download CSV" saves every row, and "Print slips" makes a slip to pin under each Ready specimen.

## What's proved, and what's only tested

### Proved

The proofs are about the answers that the page works out, with older books allowed for or not.
Several are about a **true specimen**. Its label has the name that some book gave its beetle, that
book was out by the label's year, and its species has the locality and traits that were given.

- **An old name leads to all its candidates.** They're exactly those of today's species that some
  chain of revisions reaches. Each is listed once, and there's always at least one. If the specimen
  belonged to a pinned meaning, its species is among them, whatever the evidence.
- **The lit ribbons are the paths that it could have followed.** The pins are just the meanings that
  the name and date allow, and the older ones if they're allowed for. A ribbon is lit exactly when
  it's on a path from a pin to a candidate that isn't ruled out, which with no evidence is every
  ribbon within reach. A chart that has a pin has every ribbon that the pin leads to.
- **An unclear date or a cited author loses no candidate.** An unclear date is traced exactly as no
  date is, so it has every candidate that any date would give. If a label cites an author who coined
  its name, a pin is on that author's name, whatever the date.
- **A suggestion doesn't pick between two authors.** If two coined a name, and the label has words
  after it but cites neither, it's offered with each, and not bare.
- **An ambiguous label stays ambiguous.** It's settled exactly when one candidate fits the evidence,
  and no other does. No candidate that fits is dropped. While it's ambiguous, at least two are left,
  and none is counted twice.
- **A highlighted difference settles the label by itself.** A candidate's trait or region counts as
  decisive exactly when, with no other evidence, it would settle an ambiguous label as that
  candidate. Where the candidates are alike in a trait, observing just that rules none out.
- **A true specimen's species is never hidden.** It's a candidate that isn't ruled out, or it's in
  the caution. So a Ready row has its true name today, and the slips, the CSV file and today's tally
  give that name only to Ready rows. If the specimen was named by the books of its label's own year,
  it's never settled as another species, and each name that it has had since is lit.
- **The caution is exact.** It has just the species that fit and that only an older book leads to,
  once each, with the latest older meaning that leads to each. Allowing for older books loses no
  candidate, adds exactly those that older books lead to, pins no meaning that began after the
  label's year, and leaves nothing for a caution to name.
- **A true specimen's name in any year is never hidden,** so long as its own form has the locality
  and traits that were given. Its entry in the tally has the species that it was in that year, or
  allows that it wasn't yet described. So does the tracer's line on where it would have been filed,
  whatever the verdict. For a Ready row, the two are made from the same forms, so they always agree.
- **Whatever would narrow a Ready row's entry is asked.** Answers to the questions that aren't
  asked, alone or together, would rule out none of its forms. An answered question is always asked.
  The questions that an Ambiguous row lists, and those that a caution adds, follow their rules
  below.
- **In every year, the tally has each Ready row exactly once,** and no other row. Rows whose
  possible forms were all one species that year share an entry, which has that species alone. An
  entry's numbers are in the drawer's order.
- **Each pasted line is added or refused.** A nonblank line becomes one row at the end, or is
  refused for a flaw that it really has. No flawed line is added, and no number is in the drawer
  twice.
- **A row's verdict and caution are the tracer's,** for the same label, evidence and setting, even
  when they're remembered from before a change. Its state follows from those, and it counts in
  exactly one. "Next to settle" skips only Ready rows, and finds none exactly when all the others
  are.
- **Working on one row never changes another,** or what was first pasted, and removing one leaves
  the rest in order. A changed name or date keeps the evidence, and turns older books off. "Empty
  the drawer" does nothing without a yes.
- **Counts match the year.** The catalog lists each species that was accepted in the year and fits
  the filters, once. None is an older name for another, and no two take in the same form. A choice's
  count is the number of species that have it, among those that the other facets' filters leave, and
  ticking a facet's first choice lists just that many. A facet is a group of filters, such as Color.
- **Changing the year changes nothing else.** From any address, the slider's link reads back with
  the new year and the same filters, screen, label, evidence and open row.

The proofs rely on the history being sound: every name that ends has a successor, each revision
hands some beetles on, and nothing else does. That isn't proved, but it's checked for the whole
catalog each time the page is built. A proof covers the calls that return. Where an id or an index
isn't proved to be in range, it's checked as the page runs.

### Only tested

- **Reading text is only tested.** That covers finding a label's name, its author and any words
  after the name, telling which dates are unclear, suggesting names, splitting pasted lines,
  recognizing regions, and reading a link that was typed by hand. The tests try every published name
  and citation, three abbreviations of each name, miscopied authors, every span of years and
  generated doubts.
- **The invented catalog is only tested.** The tests check that species get the right names, ranges
  and traits, that each trait is in the right facet, that no revision loses a form, and that each
  species has a page. They also compare the index, and the tracing of every name, with a slow, plain
  model, which shows that the proved functions are given the real catalog.
- **Leaving out needless names and questions is only tested.** Evidence should take needless names
  out of an entry or the tracer's line, rows with the same doubt should share an entry, and a
  settled label should be asked just the questions that it needs, with or without a caution. The
  tests try every name in several eras.
- **Wording and pictures are only tested.** That covers the caution and the book that it cites, the
  tracer's line, the tally's order and headings, and a settled label's picture and note. The tests
  label a specimen of every form from every book that named it. Examples cover the slips and the CSV
  file, whose cells are also read back from generated text.
- **What the page shows, saves and prints is only tested.** The tests work the controls and read the
  screens back, including the chart and its highlights. They cover entering suggestions and typed
  corrections, turning older books on and off, keeping refused lines, and what does and doesn't
  follow the slider. They use Back, reloads, several tabs, full storage, an unreadable drawer, a
  thousand rows and random steps, and they follow both examples above. Page breaks were only checked
  by hand.

## Limits

- A label that no book of its year could have given can be Ready. `Aurelissa insularis`, 1912, from
  the Great Wood is Ready as *A. montana*, though no beetle there had that name yet.
- A specimen that was named after its label's date, or was misidentified, can get the wrong name or
  the wrong tray.
- A caution says what's possible, and not what's likely. A book that was a century out of date
  counts as much as last year's.
- A date is read by how it's written. "after 1925" may show candidates that only an older label
  could have, and "1985-05" is read as May 1985, though it could be twenty years.
- An unread locality can hide a misfit. `Aurelissa fumosa`, 2000, from "Gull Islands." is Ready only
  because of the full stop. Its row is marked, but its slip and its line in the CSV file aren't.
- An ambiguous label's pictures, and the chart's, can show a form that its name never covered.
- Rows that couldn't be saved are lost on a reload. A removed row or a damaged drawer can't be
  brought back. If two tabs save within milliseconds, one's change can be lost with no warning.
- The CSV file can't be pasted back in. It can have a ' inside a cell, as in "51.2,'-3.4 W", and it
  doesn't mark numbers such as 0012 as text, so a spreadsheet may change them.
- Pasting 1,000 rows takes about a second, but 10,000 take about 15.
- A double click on "Next to settle" skips a row, and the heading of "Empty the drawer?" overlaps
  its text.

## The rules

What's proved above is part of the rules, and these are the rest.

### The catalog and the address

- A variable species counts once under each of its traits. Choices within one facet widen the list,
  and those in different facets narrow it.
- The author filter goes by who coined the species' name, so a replacement name is its coiner's.
- The year, the filters and the label are in the address, so they can be bookmarked or shared. Back
  or Forward pauses the slider's playing. How the index and the drawer are searched and listed lasts
  until the page is reloaded.

### What a label means

- A label means what its name meant in its year. In the year of a revision, that's both meanings.
- It follows every meaning that the name has had if it has no clear year, or one when the name
  wasn't in use. So it does if two authors coined the name, and the cited one's wasn't in use in
  that year.
- A name that was merged and later split leads to every part of the split, even if it was revived.
- Evidence that fits no candidate rules none out, and the page says so. Some twins can't be settled
  at all.
- Evidence may mix the forms of a variable species, since intermediates occur. So an oval, horned
  *Aurelissa vidua* is settled as *Taurella rex*, though its oval form has no horn.
- Unless a row is open, entering a label changes no row. It clears the evidence and turns older
  books off, even for the same name, since the next specimen often shares it. Back restores them.
- A label can also be entered on the front page or a beetle's page. From a beetle's page, it goes to
  the tracer if it could mean a beetle that isn't on that chart. If it's already in the page's
  address, or older books are then allowed for, the chart takes in the other beetles too.

### Dates

A date has a clear year only if it holds one four-digit year and, beside that, at most a day and a
month, as in "14.vii.1925", "1925-07-14" or "3rd Aug 1925". If it's unclear, the page says so, and
that you can type the year alone if you're sure of it.

- A day is a number from 1 to 31, perhaps with "st", "nd", "rd" or "th".
- A month is a number or a Roman numeral from 1 to 12, or an English name, its first three letters
  or "Sept". Case and accents don't matter.
- Spaces, full stops, commas, slashes and hyphens may stand between them, and one has to set off the
  year, so "Aug1925" is unclear. A full stop or a comma may end the date.
- Any other word or mark makes the date unclear, as in "before 1925", "c. 1923" or "1925?". So does
  a year after today, or a span, even an open one such as "1925-".
- If just one plain number follows the year, and it's greater than the year's last two digits, it's
  taken to end a span. So "1923-25" is unclear, and so are "1905-07" and "1925 July 30".
- A lone number after the year and a hyphen or a slash also ends a span if it's a later year of the
  same decade ("1923-5"), is up to ten years on ("1998-02"), or can't be a month ("1998-15").

### Names and suggestions

- A name is never guessed, and only a citation and a sign for the sex are passed over. One that's
  misspelled, abbreviated or doubtful, as with "cf." or "?", gets suggestions, both on the page and
  in the field's list.
- A suggestion keeps the label's date, and any of the catalog's authors who's spelled in full. It
  drops all else in the name's field: an abbreviated or misspelled author, the citation's year, a
  "cf." or a "?", and a sign for the sex.
- A name with two authors is offered once with each if the words after it give neither in full. So
  "N. obscura March." gets *Noctivella obscura* Thorne and *Noctivella obscura* Marchetti. A year or
  a third author counts as such a word, and the author who's picked takes their place.

### Older books

- A label's older meanings are the meanings of its name that had ended before its year, however long
  before. Its older-book species are those of today's species that they lead to, apart from its own
  candidates. A label that already follows every meaning has none.
- Whenever an older-book species fits all the evidence, a caution stands under the verdict, whatever
  that is. It names each one that fits, with the author and year of the latest older meaning that
  leads to it. If no candidate fits, it says that an older book would explain the specimen.
- While a caution stands, the line beside the questions mentions it, and the questions include any
  that tell a cautioned species from a remaining candidate.
- "Allow for older books" pins and follows the older meanings too, and their species are then
  candidates like any other. In place of the caution, the page says so, and offers to stop.
- Turning that on or off changes nothing else. Unless a row is open, it's in the address as
  `books=older`, so Back undoes it, and an address without it reads as off.

### Filing by another year's names

The tally and the tracer go by one rule, whether or not a label is in the drawer, and so does a
beetle's page.

- A specimen is filed under the name that the catalog of the slider's year gives its beetle, whether
  that's before or after the label's date.
- It could be any form of its possible and cautioned species. A form is ruled out if the label's
  name hadn't covered it in any book by the label's year, or if a species that it has belonged to
  lacks the locality or a trait. If that would leave none, none is ruled out.
- If the forms that are left had different names in the year, it's filed once, under them all, as
  "*Aurelissa vidua* or *Cornavia rex*" in 1948, or "*Cornavia rex* or not yet described" in 1910.
  More evidence may narrow that.
- Two species that had the same name in the year keep an entry each, with their authors, as the two
  called *Noctivella obscura* do from 1930 to 1956.
- The tally's entries are alphabetical, and beetles that were still unknown come last, under "Not
  yet described".
- Before 2027, the tally says which year's names it uses, and that the list, the slips and the CSV
  file use today's. The tracer then says where the specimen "would have been filed", in the tally's
  words.
- A settled label is also asked each question whose answer could narrow its entry in some year,
  wherever the slider is. An answered question stays, so that it can be changed.
- A settled label's large picture is of a form of its species that the rule leaves. Of those, it's
  the one with the most of the traits that were given. If the species has other looks, a note says
  so.

### The drawer

Each pasted line is a specimen's number, name, date and locality, separated by tabs, or by "|" in a
line with no tab. The last two may be blank or missing. Spaces around fields, and blank lines, are
ignored. Rows go at the end, in order.

- A line is refused if it lacks a number or a name, has over four fields, or repeats a number in the
  drawer, ignoring case. A blank fifth field counts, as does a number from earlier in the same
  paste. The line stays in the box, with its reason shown, and the others are added.
- A locality that's exactly a region's name, ignoring case, sets "Caught in". Any other is kept, is
  marked as unread, and is no evidence.
- A row is removed at once, but emptying the drawer asks first.
- The drawer is kept in this browser, and every tab shares it. If it can't be saved, or can't be
  read, the page says so. Lines that are still in the box don't outlast a reload.
- The slider changes only the tally, and the catalog's filters change nothing here.
- The list is in pages. A thousand rows take under a second to load, about a tenth of one to change,
  and about 10 to 30 ms for a step of the slider.

Each row is in one of five states. Each state has a count, and can be listed alone.

| State | Meaning |
|-|-|
| Ready | It's settled, with no caution. |
| Caution | It's settled, but a caution stands. |
| Ambiguous | Several candidates fit. The row lists the unanswered questions that tell those apart, or says that there are none. |
| Doesn't fit | No candidate fits, so all are still listed as possible. |
| Unknown name | No book has the name. |

### An open row

Opening a row shows it in the tracer. The address has only its number, so the tracer always shows
the row as it's saved, and Back goes to the last screen without undoing anything.

- The row wins over any label in the address. If it isn't in the drawer, the page says so, and a
  label that's then entered is traced on its own.
- Its evidence and "Allow for older books" are saved as they change.
- Correcting its name or date, or picking a suggestion from the page or the field, keeps its
  evidence, since it's the same specimen, and turns older books off. Entering the same name and date
  again changes nothing.
- While a field differs from the saved row, apart from spaces around it, the row's bar says that the
  correction isn't saved yet. "Back to the drawer" and "Next to settle" first enter what's typed, as
  "Correct it" would, and a suggestion enters the typed date. With a blank name, nothing changes.
  Leaving in any other way drops what's typed.
- "Next to settle" opens the next row that isn't Ready, in the drawer's own order and wrapping
  around, or says that there's no other.

### The CSV file and the slips

Both of these cover the whole drawer, in its own order, whatever is listed.

- The CSV file has a header and every row. The name and date "as traced" are the label's, with any
  corrections. The name today and its citation are blank unless the row is Ready. A cell that a
  spreadsheet would run as a formula, such as "=1+1", gets a ' before it.
- "Print slips" previews a slip for each Ready row, and says how many rows got none. Only the slips
  are printed, and none breaks across pages.

## The code

The code is in site/src, and uses the words above. It calls a meaning a `Concept`, and a book a
`Work`.

- **rules/** has the rules and their claims, with a file for each subject. Begin at history.stet,
  and then read tracing.stet. specimen.stet has the proofs' words for a rightly named specimen.
- **fauna/** has the invented world: the books, six tangled histories that were written by hand, and
  a seeded generator for the rest. It also applies the rules to that world, and words their answers.
- **drawing/** has the geometry of the beetles, the map and the ribbons.
- **views/** has the screens and their style sheets.
- **address.stet, place.stet and cabinet.stet** hold the page's state, which is the address and the
  drawer. The drawer's saved layout is recorded in saved/, at the project's top.

A file of tests is named for its subject. So suggestions.tests in rules/ tries small examples, the
one in fauna/ tries the real catalog, and the one in views/ tries the page. The plain models are
fauna/plain_trace.tests and fauna/plain_tally.tests, and must stay apart from the code that they
check. Shared helpers are in rules/samples.tests, fauna/real_labels.tests and
views/\*_helpers.tests.

The page uses Stet's look, icons, combobox, dialog and data table. Some parts that might have fitted
were left. The candidates aren't a data table, since each is a column of pictures with nothing to
sort. The chart scrolls, and isn't a zoomable, so that its notes can be read on a phone without
zooming. The screens are links, and not tabs, since each has its own address. The drawer's states
are buttons, and not tabs, since they filter one table. Its tally is a plain list, since it has one
fixed order and is read whole. A refused line isn't a toast, since its reason has to stay.
