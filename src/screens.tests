// Reads back what a candidate's screen shows.
import test_tabs { BrowserTab, css }
import ./company { Company }

// Reads a day's card as "10 AM Coding Ann, 11 AM Design Bo".
pub fn shown_lineup(tab: BrowserTab) -> Text {
  parts = tab.texts(css(".seat time, .seat .subject-badge, .seat .name"))
  parts.chunks(3).map(row => row.join(" ")).join(", ")
}

// Reads each row of the grid of who is available as "Coding Ann Nobody -". A dash is ruled out.
pub fn shown_grid(tab: BrowserTab) -> List<Text> {
  cells = tab.texts(css(".shortage :is(.badge, .cell)"))
  cells.chunks(4).map(row => row.join(" ").replace("Not this hour", "-"))
}

// Reads who could help as "10 AM Cy Nobody moves 11 AM Di".
pub fn shown_help(tab: BrowserTab) -> Text {
  tab.texts(css(".help :is(time, .name, .address, .badge)")).join(" ")
}

// Opens the form that changes Zoe's day.
pub fn open_change_form(firm: Company) -> BrowserTab {
  tab = firm.open(firm.zoe)
  for target in ["Day options", "Change time or subjects"] { tab.click(target) }
  tab
}

// Whom that form says that saving would release.
pub fn warning(tab: BrowserTab) -> Text { tab.texts(css(".releases")).join("") }
