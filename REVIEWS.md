# Reviews

## 2027-01-08, of a42e69e

I tried the built page in Chromium. A drawer of 5,000 rows, with every name, matched a separate model
in its states, its CSV file, and its tally on both sides of every monograph. So did the facet counts
in four years. I also tried every beetle's page and every name in the tracer, odd dates, names and
specimen numbers, double clicks, corrections, Back, two tabs, a killed browser, full storage, a long
drag of the slider, and the slips' print styles. No proved rule failed.

### Bugs

**1. The tracer gives the wrong name to file a specimen under, with no caution.**

- **Input:** Paste `O1 | Ocellina argus | 1940 | Great Wood`, move the slider to 1948, and open O1.
  Without a drawer, that's `/?page=trace&name=Ocellina+argus&date=1940&seen=great-wood&year=1948`.
- **Right answer:** *Ocellina pavonina*, or at least a doubt. The specimen was rightly named from
  Pellew's book of 1926, and is Ready as *O. pavonina*. In 1948, both the tally and the beetle's own
  page call it that, while *O. argus* is another species, which doesn't live in the Great Wood.
- **What it did:** It said "In 1948, it would have been filed under *Ocellina argus*", even with the
  color Blue added. So the tracer and the tally send one row to different trays.
- 49 of the 458 names do this for a specimen that was rightly named from an older book. For
  `O2 | Aurelissa devia | 1923` in 1930, the tally says "*Aurelissa devia* or *Aurelissa spinifrons*",
  and the tracer gives just the first.

**2. The tally asks for a trait that the tracer has no question for.**

- **Input:** Paste `V1 | Vesperina aurora | | Sedge Marshes`, for a red beetle, and move the slider to
  1948. The entry is "*Limnaria aurora* or *Limnaria ignea*", and the tally says to open the row and
  give its locality or traits. Open V1.
- **Right answer:** She can say that it's red, and the entry becomes *Limnaria ignea*. Color is the
  one trait that tells those two apart, and the ticket's aim is to give her the tray.
- **What it did:** It asked only for "Caught in" and "Antennae", and said that the candidates are
  alike in color. I could only enter Red by giving the row a false date, 1990, and then taking that
  off again.

### For the owner to decide

- **An impossible label can be Ready.** `X1 | Aurelissa insularis | 1912 | Great Wood` is Ready as
  *A. montana*, though no book by 1912 gave that name to any beetle of the Great Wood. That follows
  from the rule that a name which was merged and later split leads to every part, but nothing warns
  that the label or the locality must be wrong. In 1930 the tally files it under *A. montana*, and the
  tracer under *A. insularis*.
- **The tracer may say "its trail hadn't begun" where the tally has a name,** as for O1 in 1930.
- **A typed correction is dropped unless it's entered.** Open a row, type a new date, and press "Back
  to the drawer". The row keeps its old date and state without a word, though the bar beside that
  link says "Changes are saved to this row".
- **Pasted lines can be lost in saving.** With storage full, the page says so, but still empties the
  box, and a reload loses the rows. If two tabs add rows within milliseconds, one's are lost with no
  warning. It took a script to do that.

## 2027-01-08, second review, of f03003b

The code is as in the first review, whose findings stand. I tried the built page in Chromium where
that one didn't: the keyboard, touch, phone screens, dark mode, the lists' search, sorting and pages,
playing the slider while working, suggestions, spreadsheet text, and blocked or damaged storage. The
index matched a separate model for every name, on both sides of every monograph. No chart has
overlapping ribbons or a clipped name. 421 slips printed to A4 and Letter PDFs with none split. No
proved rule failed.

### Bugs

**3. A suggestion drops an abbreviated or misspelled author, and the row is then Ready as the wrong
species.**

- **Input:** Paste `N2 | Noctivella obscura March., 1930 | 1925`, for a beetle that was caught in 1925
  and named later. Open N2, and pick its one suggestion, *Noctivella obscura*.
- **Right answer:** Ambiguous among *N. obscura*, *Filivora marchettii* and *F. lucerna*, as it is with
  "Marchetti" in full, or at least a warning that the author was dropped. README.md says that a
  suggestion keeps the author, and Marchetti's *obscura* is one of the two *Filivora*.
- **What it did:** It saved the name with no author, and the row became Ready with no caution. Its slip
  reads "*Noctivella obscura*, Thorne, 1906. Labeled Noctivella obscura March., 1930".
- "Marcheti" does the same, as do the field's list and the tracer without a drawer. Only this name
  has two authors, and it takes a date from 1906 to 1929.

### For the owner to decide

- **A specimen that was named after its label's date can go to the wrong tray.** README.md gives this
  limit, but the page doesn't, and a label's date is often when it was caught.
  `R1 | Taurella rex | 1970 | Ochre Plains`, a female named from Quayle's book of 1983, is tallied in
  1948 as *Cornavia rex* alone, though she was then *Aurelissa vidua*. By my model, 20 names can do
  this around 1948. Only *Noctivella obscura* can get the wrong name today.
- **The picture to check a specimen against may be one that it can't match.** "Aurelissa spinilabris",
  1940, is always copper with eyespots. The tracer says to check it against *A. devia*, drawn violet
  and spotted, and only the list beside that allows both. By my model, 25 names are like this.
- **A removed row or a lost drawer can't be brought back.** One click removes a row with its evidence,
  and the CSV file's lines are refused if they're pasted in. If the saved drawer is cut short, the
  Drawer screen says so but can't recover it, and a link to a row says that it "was removed".
- **The CSV file may not give back what was pasted.** The locality "51.2,-3.4 W" is written as
  "51.2,'-3.4 W", with the ' inside the cell. The numbers 0012, 1995.10 and 3-12 aren't marked as text,
  so a spreadsheet is likely to change them. I had none to try.
- **An unread locality can hide a misfit.** `U1 | Aurelissa fumosa | 2000 | Gull Islands.` is Ready and
  gets a slip, but doesn't fit without the full stop. Only its row is marked, and not its slip or its
  line in the CSV file.
- **Smaller things.** Pasting 1,000 rows took about a second, 10,000 took 15 s and 20,000 took 40 s. A
  double click on "Next to settle" skips a row. The heading of "Empty the drawer?" overlaps its text.
