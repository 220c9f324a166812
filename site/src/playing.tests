// Steps for the page tests to share.
import json
import test_tabs { BrowserTab, css, open_tab }
import ./reasons { Reason }
import ./script { conversation }
import ./town { Town, teller }
import ./sample_weeks { week_of }

// Opens the page with these questions already asked.
pub fn open_after(asked: [Reason], town: Town = []) -> BrowserTab {
  tab = open_tab("/")
  tab.store(:local, "week", json.encode(week_of(asked, town: town)))
  tab.reload()
  tab
}

// The town in the save, as its JSON has it.
pub fn saved_town(tab: BrowserTab) -> List<Reason> {
  text = tab.stored(:local, "week") else panic("nothing is saved")
  json.parse(text).at("town").decode<List<Reason>>()
}

// Visits whoever knows this reason, asks about it, and stays to hear the answer.
pub fn ask_about(tab: BrowserTab, reason: Reason) {
  tab.click("Visit {teller(reason).title}")
  tab.click(conversation(reason).question)
}

// What the vane's two signs say, such as "stay 3" and "go 0".
pub fn signs(tab: BrowserTab) -> List<Text> { tab.texts(css(".sign")).map(it => it.lower_ascii()) }

// The rows of the list that has this label. They're in lower case, since stamps are in capitals.
pub fn listed(tab: BrowserTab, label: Str) -> List<Text> {
  tab.texts(css("ul[aria-label='{label}'] li")).map(it => it.lower_ascii())
}
