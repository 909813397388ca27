import test_tabs { BrowserTab, open_blank_tab }

with test_tabs

// A whole season as the first release saved it, and the records that it then had. It has every kind
// of order. If a change to the drying, the weather or the crew makes these disagree, people's saved
// seasons won't play back either. So don't write the files again to get past that.
const first_save: Str = embed "fixed/first_save.json"
const its_records: Str = embed "fixed/records.csv"

pub fn open_save(text: Str) -> BrowserTab {
  tab = open_blank_tab()
  tab.store(:local, "season", text)
  tab.visit("/")
  tab
}

fn lines_of(text: Str) -> List<Text> { text.lines().map(line => copy line) }

fn last_download(tab: BrowserTab) -> List<Text> {
  file = tab.downloads().last() else panic("nothing was downloaded")
  lines_of(file.text().replace("\u{feff}", ""))
}

pub fn records_shown(tab: BrowserTab) -> List<Text> {
  tab.click("Lots")
  tab.click("Download the records")
  last_download(tab)
}

test "a season that the first release saved still has every line of its records" {
  expect records_shown(open_save(first_save)) == lines_of(its_records)
}
