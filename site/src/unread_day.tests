import test_tabs { BrowserTab, css, open_blank_tab, open_tab }
import ./rules/fixtures/small_days { hub_day }
import ./rules/scenario { Scenario }
import ./steps { store_text, stored_text }

with test_tabs

test "a saved day that can't be read is offered as a download, and again after a reload" {
  tab = open_blank_tab()
  store_text(tab, "not a day")
  for _ in 0..2 {
    tab.visit("/")
    expect tab.is_visible("The saved day couldn't be read.")
    tab.click("Download its text")
  }

  expect tab.downloads().map(it => it.text()) == ["not a day", "not a day"]
}

test "any text that can't be read stays on offer in every tab, whatever is saved afterward" {
  set_time_limit(120s)
  whole = json.encode(Scenario { day: hub_day() })
  (first, second) = (open_tab("/"), open_tab("/"))
  for index, text in [
    "",
    "null",
    " “Nebel”\r\n",
    whole[..100],
    whole.replace("SFO", "sfo")[..],
    whole.replace(`"tail":"A"`, `"tail":"Z"`)[..],
  ] {
    store_text(first, text)
    expect_offer(first, text)
    first.reload()
    expect stored_text(first) == text
    first.click("Try: Swap N75LK onto flight 405")
    expect_offer(first, text)
    expect_offer(second, text)
    first.reload()
    expect_offer(first, text)
    expect first.count(css(".unread")) == index + 1
  }
}

test "discarding an unread day asks first, and keeps what's on the desk, saved over it or not" {
  for is_saved_over in [false, true] {
    tab = open_tab("/", browser: "{is_saved_over}")
    if is_saved_over { store_text(tab, "not a day") }
    tab.click("Try: Swap N75LK onto flight 405")
    if not is_saved_over { store_text(tab, "not a day") }
    tab.click("Discard it…")
    tab.click("Cancel")
    expect_offer(tab, "not a day")
    tab.click("Discard it…")
    tab.click("Discard")
    expect tab.count(css(".unread")) == 0
    tab.reload()
    expect tab.count(css(".unread")) == 0 and tab.count(css(".moves li")) == 1
  }
}

// The newest text is offered last.
fn expect_offer(tab: BrowserTab, text: Str) {
  expect tab.is_visible("The saved day couldn't be read.")
  tab.click(css(".unread:not(:has(+ .unread)) button", text: "Download its text"))
  expect tab.downloads().last()?.text() == text
}
