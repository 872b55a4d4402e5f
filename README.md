# Beetle Names Through Time

A catalog of 288 invented beetles, which have gone by 458 names since 1901. It traces the name on an
old specimen label through every split, merger and move, to what it could be today.

It's a web page with no server, written in Stet. Stet's pages are experimental, and this one has
only been tried in Chromium.

    stet run --watch    # serves it at http://127.0.0.1:8080, and needs Node 22.15 or later
    stet test           # some of the tests need Chromium
    stet prove
    stet release        # writes the site to site/dist

## Using it

- **Browse** by genus, region, traits and author. Drag the year, or press play, to see the catalog
  as it stood then. Back or Forward pauses the playing.
- **Open a beetle** for its portrait, its range and the ribbon chart of its name.
- **Trace a label** by its name and date, from the front page or a beetle's. The ribbons that it
  could have followed light up, and its candidates appear side by side. Say where the specimen was
  caught, or what it looks like, to settle it. Try *Aurelissa picta* in 1908, and then in 1925,
  when a caution says where an older book would lead.
- **Work through a drawer.** Paste its labels, settle each in the tracer, and take away a CSV file
  and printed slips. Drag the year to tally it for a cabinet that follows an older book.
- **Look up any name** in the index.

The year, the filters and the label are in the address, so they can be bookmarked or shared. The
drawer is kept in this browser. How the index and the drawer are searched and listed lasts until the
page is reloaded.

## Dates on labels

A date has a clear year only if it holds one four-digit year and, beside that, at most a day and a
month, as in "14.vii.1925", "1925-07-14" or "3rd Aug 1925".

- A day is a number from 1 to 31, perhaps with "st", "nd", "rd" or "th".
- A month is a number or a Roman numeral from 1 to 12, or an English name, its first three letters
  or "Sept". Case and accents don't matter.
- Spaces, full stops, commas, slashes and hyphens may stand between them, and one has to set off the
  year, so "Aug1925" is unclear. A full stop or a comma may end the date.
- Any other word or mark makes the date unclear, as in "before 1925", "c. 1923" or "1925?". So does
  a year after today, or a span, even an open one such as "1925-".
- If just one plain number follows the year, and it's greater than the year's last two digits, it's
  taken to end a span. So "1923-25" is unclear, and so are "1905-07" and "1925 July 30".
- A lone number after the year and a hyphen or a slash also ends a span if it's a later year of the
  same decade ("1923-5"), is up to ten years on ("1998-02"), or can't be a month ("1998-15").

An unclear date follows every meaning of the name, as a missing one does. The page says so, and that
you can type the year alone if you're sure of it.

**The rule's limit** is that it goes by a date's form. It doesn't work out what "before" or "about"
covers, so "after 1925" may show candidates that only an older label could have. And "1985-05" is
read as May 1985, though it could be twenty years.

## Suggestions

A name that no monograph has gets suggestions, both on the page and in the field's list.

- A suggestion **keeps** the label's date, and any of the catalog's authors who's spelled in full.
  It **drops** all else in the name's field: an abbreviated or misspelled author, the citation's
  year, a "cf." or a "?", and a sign for the sex.
- An abbreviation is never guessed at. If two authors coined a suggested name, and the label has
  words after the name that give neither in full, it's offered once with each author, and never
  bare. So "N. obscura March." gets *Noctivella obscura* Thorne and *Noctivella obscura* Marchetti.
  A year or a third author counts as such a word, and the author who's picked takes their place.

## Older books

A label is traced by what its name meant in its year, but people go on using the books they own.

- A label's **older meanings** are the meanings of its name that had ended before its year, however
  long before. Its **older-book species** are those of today's species that they lead to, apart from
  its own candidates. A label that already follows every meaning has none.
- Whenever an older-book species fits all the evidence, a **caution** stands under the verdict,
  whatever that is. It names each one that fits, with the author and year of the latest older meaning
  that leads to it. If no candidate fits, it says that an older book would explain the specimen.
- While a caution stands, the line beside the questions mentions it, and the questions include any
  that tell a cautioned species from a remaining candidate.
- The caution offers **Allow for older books**. The older meanings are then pinned and followed too,
  and their species are candidates like any other. No meaning that began after the label's year is
  added. In place of the caution, the page says that they're allowed for, and offers to stop.
- Turning that on or off changes nothing else. It's in the address, as `books=older`, so Back undoes
  it, and an address without it reads as off. Entering a label turns it off.

**The rule's limit** is that a date can't say which book was used. A book that was a century out of
date counts as much as last year's, so the caution says what's possible, and not what's likely. Nor
does it cover a specimen that was misidentified, or named later than the date on its label.

## The drawer

**Adding.** Each pasted line is a specimen's number, name, date and locality, separated by tabs, or
by "|" in a line with no tab. The last two may be blank or missing. Spaces around fields, and blank
lines, are ignored. Rows go at the end, in order.

- A line is refused if it lacks a number or a name, has over four fields, or repeats a number in the
  drawer, ignoring case. It stays in the box, with its reason shown, and the others are added. A
  blank fifth field counts, as does a number that was added earlier in the same paste.
- A locality that's exactly a region's name, ignoring case, sets "Caught in". Any other is kept,
  marked as unread, and is no evidence.
- A row is removed at once. Emptying the drawer asks first.
- Every tab shares the drawer. If it can't be saved, or can't be read, the page says so. Lines that
  are still in the box don't outlast a reload.

**The list.** Each row is traced just as the tracer would, and is in one state. Each state has a
count, and can be listed alone. The slider changes only the tally, and the catalog's filters change
nothing here. The list is in pages, so a thousand rows take under a second to load, and about a tenth
of one to change.

| State | The tracer's answer |
|-|-|
| Ready | Settled, with no caution. |
| Caution | Settled, but a caution stands. |
| Ambiguous | Several candidates fit. The row lists the unanswered questions that tell those apart, or says that there are none. |
| Doesn't fit | No candidate fits. None is ruled out, so all are still listed as possible. |
| Unknown name | No monograph has the name. |

**The tally** follows the year slider. It has each Ready row once, and no other, under the name that
the catalog of that year gives its beetle, whether that's before or after the label's date.

- Specimens that were one species then share an entry. Entries are alphabetical, and their numbers
  are in the drawer's order. Beetles that were still unknown come last, under "Not yet described".
- Before 2027, it says which year's names it uses, and that the list, the slips and the CSV file use
  today's. With a thousand rows, a step of the slider takes about 10 to 30 ms.
- Some of today's species join forms that an older book kept apart, as *Taurella rex* does. A form is
  ruled out if the label's name hadn't covered it in any book by the label's year, or if a species
  that it has belonged to lacks the locality or a trait. If that would leave none, none is ruled out.
- If the forms that are left had different names in the year, the tally doesn't guess. The row is in
  one entry that has them all, such as "*Aurelissa vidua* or *Cornavia rex*" in 1948, or "*Cornavia
  rex* or not yet described" in 1910. Giving the row more evidence may narrow that.
- Two species that had the same name in the year keep an entry each, with their authors, as the two
  called *Noctivella obscura* do from 1930 to 1956.

**The tracer goes by the tally's rule,** whether or not a label is in the drawer, and on a beetle's
page too.

- Before 2027, it says where the specimen "would have been filed", in the tally's words. Unless the
  label is settled with no caution, the rule is applied to the forms of all its possible and
  cautioned species together.
- A settled label is also asked each question whose answer could narrow its entry in some year,
  wherever the slider is. An answered question stays, so that it can be changed.
- A settled label's large picture is of a form of its species that the rule leaves. Of those, it's
  the one with the most of the traits that were given. If the species has other looks, a note says so.

**Settling.** Opening a row shows it in the tracer. The address has only its number, so the tracer
always shows the row as it's saved, and Back goes to the last screen without undoing anything.

- Its evidence and "Allow for older books" are saved as they change.
- Correcting its name or date, or picking a suggestion from the page or the field, keeps its evidence
  and turns older books off. Entering the same name and date again changes nothing. What was first
  pasted is kept too.
- While a field differs from the saved row, apart from spaces around it, the bar says that the
  correction isn't saved yet. "Back to the drawer" and "Next to settle" first enter what's typed, as
  "Correct it" would, and a suggestion enters the typed date. With a blank name, nothing changes.
  Leaving in any other way drops what's typed.
- "Next to settle" opens the next row that isn't Ready, in the drawer's own order and wrapping
  around, or says that there's no other.
- Tracing a label without opening a row changes no row.

**Taking it away.** Both of these cover the whole drawer, in its own order, whatever is listed.

- "Download CSV" has a header and every row. The name and date "as traced" are the label's, with any
  corrections. The name today and its citation are blank unless the row is Ready. A cell that a
  spreadsheet would run as a formula, such as "=1+1", gets a ' before it.
- "Print slips" previews a slip for each Ready row, and says how many rows got none. Only the slips
  are printed, and none breaks across pages.

## The rules that it keeps

These are proved, with older books allowed for or not. The proofs are about the answers that the page
works out. Showing, printing and saving those answers is only tested.

A specimen is **rightly named** from a book if its label has the name that the book gave its beetle.
A **form** is one of the kinds of beetle that a species takes in, which another book may keep apart.

- **An old name leads to all its candidates.** They're exactly those of today's species that some
  chain of revisions reaches. Each is listed once, and there's always at least one. If the specimen
  belonged to one of the meanings that the label's name and date allow, its true species is among
  them.
- **The lit ribbons are the paths that it could have followed.** The pins are just those meanings,
  and the older ones if they're allowed for. A ribbon is lit exactly when it's on a path from a pin
  to a candidate that isn't ruled out. With no evidence, that's every ribbon within reach. A chart
  that has a pin has every ribbon that the pin leads to.
- **An unclear date is traced exactly as no date is.** So it has every candidate that any other date
  would give. Telling which dates are unclear is only tested.
- **A cited author is followed, and rules nothing out.** If a label cites an author who coined its
  name, a pin is on that author's name, whatever the date. No candidate of the name and year is
  lost. Finding the author in the text is only tested.
- **An ambiguous label stays ambiguous.** It's settled exactly when one candidate fits the locality
  and traits that were given, and no other does. No candidate that fits is dropped. While it's
  ambiguous, at least two are left, and none is counted twice.
- **A true specimen is never settled as another species.** That holds if it was rightly named by the
  books of the label's year, and its species has the locality and traits that were given. Each name
  that it has had since is then lit.
- **An older book hides no species.** If a specimen was rightly named from any book that was out by
  its label's year, and its species has the locality and traits that were given, that species is a
  candidate that isn't ruled out, or is in the caution. The caution has exactly the older-book
  species that fit, once each, with the latest older meaning that leads to each. Putting those into
  words, with the book's author, is only tested.
- **Allowing for older books loses no candidate.** It adds exactly the older-book species, and no
  meaning that began after the label's year. It leaves no species for a caution to name.
- **A highlighted difference settles the label by itself.** A candidate's trait or region counts as
  decisive exactly when, with no other evidence, it would settle an ambiguous label as that
  candidate. Where the candidates are alike in a trait, observing just that rules none out.
- **Counts match the year.** The catalog lists each species that was accepted in the year and fits
  the filters, once. A choice's count is the number of species that have it, among those that the
  other facets' filters leave. Ticking a facet's first choice lists just that many.
- **Synonyms are never counted twice.** No listed species is an older name for another, and no two
  take in the same form.
- **Changing the year changes nothing else.** From any address, the slider's link reads back with
  the new year and the same filters, screen, label, evidence and open row.
- **Each pasted line is added or refused.** A nonblank line becomes one row at the end, or is refused
  for a flaw that it really has. No flawed line is added, and no number is in the drawer twice.
  Splitting the text into lines and fields, recognizing a region, and keeping refused lines in the
  box are only tested.
- **A row's verdict and caution are the tracer's,** for the same label, evidence and setting, even
  when they're remembered from before a change. Its state follows from those, and it counts in
  exactly one.
- **A row is never named as one species while it could be another.** If its specimen was rightly
  named from any book that was out by its label's year, and its species has the locality and traits
  that were given, any name that it gets today is its true one. The slips, the CSV file and the
  tally of 2027 are all given that name, and only for Ready rows.
- **In every year, the tally has each Ready row exactly once,** and no other row. Rows whose possible
  forms were all one species that year share an entry, which has that species alone. An entry's
  numbers are in the drawer's order.
- **The tally hides no specimen's true name.** Its entry has the species that it was in the slider's
  year, or allows that it wasn't yet described. That holds if it was rightly named from any book that
  was out by its label's year, and its own form has the locality and traits that were given. That
  the row's label and evidence narrow the entry, so that it has no needless "or", is only tested.
- **The tracer's line hides no specimen's true name,** on the same terms as the tally, and whatever
  the label's verdict. For a Ready row, the two are made from the same forms, so they agree in every
  year. Putting the line into words is only tested.
- **Whatever would narrow a Ready row's entry is asked.** Answers to the questions that aren't
  asked, alone or together, would rule out none of its forms. An answered question is always asked.
  That no needless question is added, and the questions for a label with a caution, are only tested.
- **A suggestion doesn't pick between two authors.** If two coined a name, and the label has words
  after it but cites neither, it's offered with each, and not bare. Finding those words and authors
  in the text, and entering the one that's picked, are only tested.
- **Working on one row never changes another,** or what was first pasted, and removing one leaves
  the rest in order. A changed name or date keeps the evidence, and turns older books off. "Empty
  the drawer" does nothing without a yes.
- **"Next to settle" skips only Ready rows,** and finds none exactly when all the others are Ready.

The proofs rely on the history being sound: every name that ends has a successor, each revision
hands some beetles on, and nothing else does. That isn't proved, but it's checked for the whole
catalog each time the page is built. A proof covers the calls that return. Where an id or an index
isn't proved to be in range, it's checked as the page runs.

The proofs stop at these, which are only tested:

| Only tested | How |
|-|-|
| Reading a typed name, author and date | Every published name and citation, every span of years, and generated doubts |
| Suggesting a name | Three abbreviations of every name, each way of cutting or miscopying a shared name's author, and examples |
| The words of the tracer's line on where a specimen "would have been filed", and that it has no needless name | Every name beside the tally's plain model, and every real specimen, in each monograph's year |
| The caution's words, and turning older books on and off | Every real specimen, named from each book in every later era, and examples on the page |
| That a revision loses no form | Every revision in the catalog |
| That the invented species get the right names, ranges and traits | Each species' features beside its forms', and examples of naming |
| That the proved functions are given the real catalog, and the index of names | Every name beside a plain model, in the years around each revision |
| That each species has a page, and what a link that's typed by hand means | Every species' address, and examples |
| That the chart draws those pins and ribbons, and the highlights are the decisive traits | Each tangle's page is read back as each highlight is entered |
| That the controls pass on the right values, and the browser keeps the link | The list and its counts beside a plain model, and the address after each way of moving the year |
| Reading pasted lines and localities | Examples, and a drawer of every name beside the plain model |
| The tally's order and headings, that evidence narrows an entry, and that rows with the same doubt share one | A drawer of every name beside a plain model, and every real specimen, in each monograph's year |
| That the tally follows the slider, and that no row, count, slip or CSV cell does | Examples on the page, one with a thousand rows |
| That pasted rows are saved, and that the page says so if they can't be | Examples on the page, with reloads, full storage and an unreadable drawer |
| That the tracer shows and saves the open row, through Back, reloads and other tabs | Examples on the page, one with three tabs, and one with a thousand rows |
| That a typed correction is entered on leaving, for its own row, and that the bar says when it isn't saved | Random work on the page beside a plain model, and examples, one with four tabs |
| That a settled label is asked just the questions that it needs | Every name in three eras, with each clue that settles it and each further one, and an example on the page |
| A settled label's picture, and its note | Every real specimen beside the tally's plain model, and examples on the page |
| Which questions a row lists or a caution adds, and the caution's mention | The rules that pick the questions are proved, and examples read the page back |
| That the CSV file has every row, its other cells and its quoting, the words on a slip, and that only slips are printed | Generated text that's read back, and examples. Page breaks were only checked by hand |
| All else that's drawn or worded, and which facet each trait is in | Examples, and random use |

## Where the brief is silent

- A label means what its name meant in its year. In the year of a revision, that's both meanings.
  With no clear year, or one when the name wasn't in use, it's every meaning that the name has had.
- A name that was merged and later split leads to every part of the split, even if it was revived.
- An author on a label rules nothing out. If two authors coined the name, and the cited one's wasn't
  in use in the label's year, every meaning is followed.
- A misspelled, abbreviated or doubtful name, as with "cf." or "?", gets suggestions, and is never
  guessed. Only a citation and a sign for the sex are passed over.
- Evidence that fits no candidate rules none out, and the page says so. Some twins can't be settled
  at all.
- Entering a label clears the evidence, even for the same name, since the next specimen in a drawer
  often shares it. Back restores it. A drawer's open row is the same specimen, so it keeps its own.
- Evidence may mix the forms of a variable species, since intermediates occur. So an oval, horned
  *Aurelissa vidua* is settled as *Taurella rex*, though its oval form has no horn.
- A label entered on a beetle's page goes to the tracer if it could mean a beetle that isn't on that
  chart. If it's already in the page's address, or older books are then allowed for, the chart takes
  in the other beetles too.
- A variable species counts once under each of its traits. Choices within one facet widen the list,
  and those in different facets narrow it.
- The author filter goes by who coined the species' name, so a replacement name is its coiner's.
- "Today" is 2027.

## The code

| In site/src | |
|-|-|
| rules/ | The history, tracing, verdicts, counts and the drawer, with their claims. Begin at history.stet. |
| fauna/ | The invented world: 24 monographs, six tangles written by hand, and a seeded generator for the rest. It also applies the rules to that world, and puts their answers into words. |
| drawing/ | The geometry of the beetles, the map and the ribbons. |
| views/ | The screens, each with its style sheet. |
| address.stet, place.stet, cabinet.stet | The page's state: the address, and the drawer that's kept in the browser. Its saved layout is recorded in saved/, at the project's top. |

It uses Stet's look, icons, combobox, dialog and data table. Some parts that might have fitted were left.
The candidates aren't a data table, since each is a column of pictures with nothing to sort. The
chart scrolls, and isn't a zoomable, so that its notes can be read on a phone without zooming. The
screens are links, and not tabs, since each has its own address. The drawer's states are buttons, and
not tabs, since they filter one table. Its tally is a plain list, since it has one fixed order and is
read whole. A refused line isn't a toast, since its reason has to stay.
