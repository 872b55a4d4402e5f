// The monographs on the beetles of Ilvaria. No two came out in the same year.
import ../rules/names { Author }

pub const first_year = 1901
pub const present_year = 2027

pub type Aim = survey | splitting | lumping | genera

pub table Work   | year: Int | author: Author | aim: Aim   | title: Str {
  thorne_1901    | 1901      | :thorne        | :survey    | "The Beetles of Ilvaria, Part I"
  thorne_1906    | 1906      | :thorne        | :survey    | "The Beetles of Ilvaria, Part II"
  voss_1911      | 1911      | :voss          | :survey    | "Three Summers with a Beating Tray"
  pellew_1917    | 1917      | :pellew        | :survey    | "Gleanings of a Country Doctor"
  voss_1922      | 1922      | :voss          | :splitting | "Some Errors of Mr. Thorne"
  pellew_1926    | 1926      | :pellew        | :genera    | "Ocellina, a New Genus"
  marchetti_1930 | 1930      | :marchetti     | :survey    | "The Voyage of the Petrel"
  voss_1934      | 1934      | :voss          | :genera    | "The Jewel Beetles Divided"
  marchetti_1939 | 1939      | :marchetti     | :splitting | "Every Valley Its Own Beetle"
  grimsdale_1948 | 1948      | :grimsdale     | :lumping   | "Too Many Beetles"
  grimsdale_1953 | 1953      | :grimsdale     | :genera    | "Too Many Genera"
  okafor_1957    | 1957      | :okafor        | :survey    | "A Checklist, with Novelties"
  okafor_1961    | 1961      | :okafor        | :genera    | "The Horned Beetles Reconsidered"
  lindqvist_1966 | 1966      | :lindqvist     | :splitting | "Ten Thousand Measurements"
  lindqvist_1972 | 1972      | :lindqvist     | :genera    | "The Night Fliers, by Numbers"
  ishida_1977    | 1977      | :ishida        | :survey    | "A Decade of Light Traps"
  quayle_1983    | 1983      | :quayle        | :lumping   | "What Hatched"
  ishida_1989    | 1989      | :ishida        | :genera    | "Jaws and Their Larvae"
  desai_1995     | 1995      | :desai         | :splitting | "The Old Types Re-examined"
  ferreira_1999  | 1999      | :ferreira      | :survey    | "Beetles from the Canopy"
  desai_2004     | 2004      | :desai         | :genera    | "Pellew Was Right"
  ferreira_2010  | 2010      | :ferreira      | :lumping   | "One Gene Pool"
  nyberg_2016    | 2016      | :nyberg        | :genera    | "A Family Tree of the Weevils"
  nyberg_2021    | 2021      | :nyberg        | :splitting | "Barcoding the Drawers"
}

// Returns the last monograph that had come out by a year.
pub fn latest_work(year: Int) -> Work {
  Work.all.last_where(work => work.year <= year) else panic("no monograph is that old")
}

expect every i in 1..Work.all.size { Work.all[i - 1].year < Work.all[i].year }
expect latest_work(1947) == :marchetti_1939 and latest_work(1948) == :grimsdale_1948
