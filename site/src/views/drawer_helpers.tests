// Sample drawers, and ways to fill the drawer's screens and read them back.
import csv
import test_tabs { BrowserTab, css, open_tab }

with test_tabs

pub const seven = """
  D1 | Aurelissa picta | 1908
  D2 | Aurelissa picta | 1908 | ash mountains
  D3 | Aurelissa picta Thorne, 1901 | 14.vii.1925 | Great Wood
  D4 | Chrysalba picta | 1950
  D5 | Aurelisa picta | 1908 | Gull Islands
  D6 | Aurelissa picta | 1925 | Ash Mountains
  D7 | Aurelissa picta | c. 1925 | near Great Wood
  """

pub const jewels = "Chrysalba picta, Aurelissa montana, Aurelissa insularis, Aurelissa fumosa"
const check_all = "Ambiguous Check region, color, markings and antennae."

pub const seven_rows: List<Text> = [
  "D1 | Aurelissa picta 1908 |  | {jewels} |  | {check_all}",
  "D2 | Aurelissa picta 1908 · ash mountains | Ash Mountains | Aurelissa montana |  | Ready",
  "D3 | Aurelissa picta Thorne, 1901 14.vii.1925 · Great Wood | Great Wood | Chrysalba picta | Aurelissa montana | Caution",
  "D4 | Chrysalba picta 1950 |  | Chrysalba picta |  | Ready",
  "D5 | Aurelisa picta 1908 · Gull Islands | Gull Islands |  |  | Unknown name",
  "D6 | Aurelissa picta 1925 · Ash Mountains | Ash Mountains | Chrysalba picta | Aurelissa montana | Doesn’t fit",
  "D7 | Aurelissa picta c. 1925 · near Great Wood Locality unread |  | {jewels} |  | {check_all}",
]

// C3 and B2 are Ambiguous, A1 doesn't fit, and D4 is Ready.
pub const four = """
  C3 | Aurelissa picta | 1908
  B2 | Aurelissa vidua | 1925
  A1 | Aurelissa picta | 1925 | Ash Mountains
  D4 | Chrysalba picta | 1950
  """

pub fn add(tab: BrowserTab, lines: Str) {
  tab.paste("Specimens to add", lines)
  tab.click("Add to the drawer")
}

pub fn open_drawer(lines: Str) -> BrowserTab {
  tab = open_tab("/?page=drawer")
  add(tab, lines)
  tab
}

// Returns each listed row's number, writing, evidence, possible and cautioned species, and state.
pub fn rows(tab: BrowserTab) -> List<Text> {
  tab.texts(css("tbody td:nth-child(-n + 6)")).chunks(6).map(cells => cells.join(" | "))
}

pub fn numbers(tab: BrowserTab) -> List<Text> { tab.texts(css(".specimen-number")) }

pub fn counts(tab: BrowserTab) -> Text { tab.texts(css(".states button")).join(", ") }

pub fn entries(tab: BrowserTab) -> List<Text> { tab.texts(css(".entries li")) }

// Downloads the CSV file, and returns each line's cells, beginning with the header's.
pub fn download_csv(tab: BrowserTab) -> List<List<Text>> {
  tab.click("Download CSV")
  file = tab.downloads().last() else panic("nothing was downloaded")
  csv.rows(file.text(), ',')
}

pub fn slips_on(tab: BrowserTab) -> List<Text> {
  tab.texts(css(".slips li > *")).chunks(4).map(lines => lines.join(" | "))
}

pub fn heading(tab: BrowserTab) -> List<Text> { tab.texts(css(".beside-form .kicker, h1")) }

pub fn back_to_rows(tab: BrowserTab) -> List<Text> {
  tab.click("Back to the drawer")
  rows(tab)
}

pub fn entries_in(tab: BrowserTab, year: Int) -> List<Text> {
  tab.type("Year", "{year}")
  entries(tab)
}
