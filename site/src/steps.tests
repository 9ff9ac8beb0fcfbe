// Steps that the page's tests share.
import json
import test_tabs { BrowserTab, css, open_tab }
import ./rules/day { Role }
import ./rules/scenario { Scenario }

// Saved days are found by this key, so the tests spell it out and don't take it from the desk.
const storage_key = "scenario"

// The page hears this as another tab's write.
pub fn store_text(tab: BrowserTab, text: Str) { tab.store(:local, storage_key, text) }

pub fn store(tab: BrowserTab, scenario: Scenario) { store_text(tab, json.encode(scenario)) }

pub fn stored_text(tab: BrowserTab) -> Text? { tab.stored(:local, storage_key) }

pub fn stored(tab: BrowserTab) -> Scenario? { json.try_decode<Scenario>(try stored_text(tab)) }

pub fn open_on(scenario: Scenario) -> BrowserTab {
  tab = open_tab("/")
  store(tab, scenario)
  tab
}

pub fn open_editor_on(scenario: Scenario) -> BrowserTab {
  tab = open_on(scenario)
  tab.click("Edit the day")
  tab
}

// `sheet` is a tab's whole text, such as "Crews 15".
pub fn open_sheet(sheet: Str) -> BrowserTab {
  tab = open_tab("/")
  tab.click("Edit the day")
  tab.click(sheet)
  tab
}

// Gives a file to the editor's Open button.
pub fn open_file(tab: BrowserTab, contents: [u8]) {
  tab.add_file("day.json", "application/json", contents)
  tab.type(css("input[type=file]"), "day.json")
}

// Where a flight can be chosen. The trail only has some flights, and only the finder is on both
// screens.
pub type Picker = timeline | trail | finder

pub fn center_on(tab: BrowserTab, number: Int, from: Picker = :timeline) {
  match from {
    :timeline => tab.click(css(".bar[data-flight='{number}']"))
    :trail => tab.click("Center flight {number}")
    :finder => {
      tab.type("Find a flight", "{number}")
      tab.press("enter")
    }
  }
}

pub fn try_swap(tab: BrowserTab, role: Role, number: Int, worker: Str) {
  center_on(tab, number)
  tab.click("Swap {role.name}…")
  tab.click("Swap with {worker}")
}

// Fills in the form that's open, by its fields' labels, and saves it.
pub fn save(tab: BrowserTab, entries: [(Str, Str)]) {
  for (label, text) in entries { tab.type(label, text) }
  tab.click("Save")
}

// Goes to Explore, and reads when the centered flight is due out, leaves and lands.
pub fn board(tab: BrowserTab) -> List<Text> {
  tab.click("Explore")
  tab.texts(css(".board dd"))
}

// The day's minutes of delay, late flights, missed connections and flights out of hours.
pub fn totals(tab: BrowserTab) -> List<Text> { tab.texts(css(".totals dd")) }
