// Steps and readings for the page tests to share.
//
// Each run of a test gets 30 seconds. The few whose runs take several seconds here begin with
// `set_time_limit(120s)`, so that they pass on a slower machine too. No helper can say that for
// them.
import json
import test_tabs { BoundingBox, BrowserTab, css, open_tab, wait }
import ./argument { Status }
import ./reasons { Question }
import ./sample_weeks { week_of }
import ./script { conversation }
import ./town { Town, teller }
import ./week { Beginning }

// Opens the page with these questions already asked.
pub fn open_after(asked: [Question], town: Town = []) -> BrowserTab {
  open_with_save(save_of(asked, town: town))
}

// Opens the page with just this text in its storage, or with none.
pub fn open_with_save(text: Text?) -> BrowserTab {
  tab = open_tab("/")

  // A test has to run every frame that it waits through, and a doubt keeps the vane drawing them.
  // Only the vane's own tests look between frames, and they raise the rate again.
  tab.set_frame_rate(2)
  tab.store(:local, "week", text)
  tab.reload()
  tab
}

pub fn save_of(asked: [Question], town: Town = []) -> Text {
  json.encode(week_of(asked, town: town))
}

// A save from before there were towns. Its questions needn't be ones that she could have asked.
pub fn older_save_of(asked: List<Question>) -> Text { "\{\"asked\":{json.encode(asked)}}" }

// Saves as another tab would, in the moment before this one hears of it.
pub fn save_behind_its_back(tab: BrowserTab, text: Str) {
  tab.store(:local, "week", text, is_heard: false)
}

pub fn saved_text(tab: BrowserTab) -> Text? { tab.stored(:local, "week") }

// The town in the save, as its JSON has it.
pub fn saved_town(tab: BrowserTab) -> List<Question> {
  text = saved_text(tab) else panic("nothing is saved")
  json.parse(text).at("town").decode<List<Question>>()
}

// Visits whoever can answer this question, asks it, and stays to hear the answer.
pub fn ask_about(tab: BrowserTab, question: Question) {
  tab.click("Visit {teller(question).title}")
  tab.click(conversation(question).question)
}

// Asks each of these questions, and walks on.
pub fn run_errands(tab: BrowserTab, questions: [Question]) {
  for question in questions {
    ask_about(tab, question)
    tab.click("Walk on")
  }
}

pub fn go_back_to_monday(tab: BrowserTab, beginning: Beginning) {
  tab.click("Back to Monday")
  tab.click(if beginning == :new_town { "A new town" } else { "The same town again" })
}

// What the calendar says, such as "Monday morning" and "14 errands left".
pub fn calendar_words(tab: BrowserTab) -> List<Text> { tab.texts(css(".calendar p > *")) }

// The labels of the cards that have this status.
pub fn cards(tab: BrowserTab, status: Status) -> List<Text> {
  tab.texts(css(".{status.name} > .label"))
}

pub fn lit_cards(tab: BrowserTab) -> List<Text> { tab.texts(css(".lit .label")) }

// What the vane's two signs say, such as "stay 3" and "go 0".
pub fn signs(tab: BrowserTab) -> List<Text> { in_lower_case(tab, ".sign") }

// What a conversation says that it changed, such as "rescued papa needs me here".
pub fn changes_told(tab: BrowserTab) -> List<Text> { in_lower_case(tab, ".outcome li") }

// The rows of the list that has this label.
pub fn listed(tab: BrowserTab, label: Str) -> List<Text> {
  in_lower_case(tab, "ul[aria-label='{label}'] li")
}

// Stamps, signs and small headings are put in capitals by their styles, which this undoes.
pub fn in_lower_case(tab: BrowserTab, selector: Str) -> List<Text> {
  tab.texts(css(selector)).map(it => it.lower_ascii())
}

pub fn expect_copy_is_whole(tab: BrowserTab) {
  tab.click("Copy the letter")
  expect tab.copied() == tab.texts(css(".letter p")).join("\n\n")
}

// Goes to the door, reads the forecast inside this question's button, and comes away.
pub fn forecast_at_door(tab: BrowserTab, question: Question) -> Text {
  tab.click("Visit {teller(question).title}")
  lines = tab.texts(css(".question[aria-label='{conversation(question).question}'] .forecast"))
  tab.click("Visit someone else")
  lines.join("\n")
}

pub fn is_within(inner: BoundingBox, outer: BoundingBox) -> Bool {
  outer.x <= inner.x
    and inner.x + inner.width <= outer.x + outer.width
    and outer.y <= inner.y
    and inner.y + inner.height <= outer.y + outer.height
}

// How many times the web is magnified. It's rounded only enough to lose the browser's own rounding.
pub fn magnification(tab: BrowserTab) -> F64 {
  [frame, picture] = tab.bounding_boxes(css(".attic, .hanging")) else panic("the web isn't showing")
  (picture.width / frame.width * 100_000.0).round() / 100_000.0
}

// The web takes a moment to glide to a new zoom.
pub fn let_it_settle() { wait(1s) }
