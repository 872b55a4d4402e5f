// Ways to trace a label on the page, and to read back what it shows.
import test_tabs { BrowserTab, css }

with test_tabs

// Returns the address of a page with a label on it.
pub fn label_on(page: Str, name: Str, date: Str) -> Text {
  "/?page={page}&name={name}&date={date}".replace(" ", "+")
}

pub const jewel_label = "/?page=trace&name=Aurelissa+picta&date=1908"

pub fn trace_on(tab: BrowserTab, name: Str, date: Str) {
  tab.type("Name on the label", name)
  tab.type("Date on the label", date)
  tab.click("Trace it")
}

pub fn lit_ribbons(tab: BrowserTab) -> List<Text> { tab.texts(css(".glow-lit > g > .epithet")) }
