// Steps that the editor's tests share.
import json
import test_tabs { BrowserTab, css, open_tab }
import ../rules/scenario { Scenario }

// `sheet` is a tab's whole text, such as "Crews 15".
pub fn open_sheet(sheet: Str) -> BrowserTab {
  tab = open_tab("/")
  tab.click("Edit the day")
  tab.click(sheet)
  tab
}

pub fn open_editor_on(scenario: Scenario) -> BrowserTab {
  tab = open_tab("/")
  tab.store(:local, "scenario", json.encode(scenario))
  tab.click("Edit the day")
  tab
}

pub fn save(tab: BrowserTab, entries: [(Str, Str)]) {
  for (label, text) in entries { tab.type(label, text) }
  tab.click("Save")
}

pub fn board(tab: BrowserTab) -> List<Text> {
  tab.click("Explore")
  tab.texts(css(".board dd"))
}
