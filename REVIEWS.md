# Reviews

## 2027-01-08, of a42e69e

I tried the built page in Chromium. A drawer of 5,000 rows, with every name, matched a separate model
in its states, its CSV file, and its tally on both sides of every monograph. So did the facet counts
in four years. I also tried every beetle's page and every name in the tracer, odd dates, names and
specimen numbers, double clicks, corrections, Back, two tabs, a killed browser, full storage, a long
drag of the slider, and the slips' print styles. No proved rule failed.

### Bugs

**1. The tracer gives the wrong name to file a specimen under, with no caution.**

- **Input:** Paste `O1 | Ocellina argus | 1940 | Great Wood`, move the slider to 1948, and open O1.
  Without a drawer, that's `/?page=trace&name=Ocellina+argus&date=1940&seen=great-wood&year=1948`.
- **Right answer:** *Ocellina pavonina*, or at least a doubt. The specimen was rightly named from
  Pellew's book of 1926, and is Ready as *O. pavonina*. In 1948, both the tally and the beetle's own
  page call it that, while *O. argus* is another species, which doesn't live in the Great Wood.
- **What it did:** It said "In 1948, it would have been filed under *Ocellina argus*", even with the
  color Blue added. So the tracer and the tally send one row to different trays.
- 49 of the 458 names do this for a specimen that was rightly named from an older book. For
  `O2 | Aurelissa devia | 1923` in 1930, the tally says "*Aurelissa devia* or *Aurelissa spinifrons*",
  and the tracer gives just the first.

**2. The tally asks for a trait that the tracer has no question for.**

- **Input:** Paste `V1 | Vesperina aurora | | Sedge Marshes`, for a red beetle, and move the slider to
  1948. The entry is "*Limnaria aurora* or *Limnaria ignea*", and the tally says to open the row and
  give its locality or traits. Open V1.
- **Right answer:** She can say that it's red, and the entry becomes *Limnaria ignea*. Color is the
  one trait that tells those two apart, and the ticket's aim is to give her the tray.
- **What it did:** It asked only for "Caught in" and "Antennae", and said that the candidates are
  alike in color. I could only enter Red by giving the row a false date, 1990, and then taking that
  off again.

### For the owner to decide

- **An impossible label can be Ready.** `X1 | Aurelissa insularis | 1912 | Great Wood` is Ready as
  *A. montana*, though no book by 1912 gave that name to any beetle of the Great Wood. That follows
  from the rule that a name which was merged and later split leads to every part, but nothing warns
  that the label or the locality must be wrong. In 1930 the tally files it under *A. montana*, and the
  tracer under *A. insularis*.
- **The tracer may say "its trail hadn't begun" where the tally has a name,** as for O1 in 1930.
- **A typed correction is dropped unless it's entered.** Open a row, type a new date, and press "Back
  to the drawer". The row keeps its old date and state without a word, though the bar beside that
  link says "Changes are saved to this row".
- **Pasted lines can be lost in saving.** With storage full, the page says so, but still empties the
  box, and a reload loses the rows. If two tabs add rows within milliseconds, one's are lost with no
  warning. It took a script to do that.
