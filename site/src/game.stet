// The state of the page: the week, which is saved, and where in town the player is.
import random
import storage
import ./forecast { ask_as_forecast, forecast }
import ./mind { Mind, mind_after }
import ./pointing
import ./reasons { Question, Reason }
import ./town { Person, draw, lots }
import ./week { Beginning, Week }

pub type Scene =
  | street
  | doorstep(Person)
  | talking(answer: Reason)
  | replay(heard: List<Reason>)
  | year_later(whole: Mind)

// This is her town unless a saved week has another.
var first_town = draw(Random.below(lots))

live saved = storage.slot("week", Week(@first_town), on.outside_change: leave())

task open_week { keep_town() }

pub var scene = Scene.street

// The reason that the player is taking a closer look at.
pub var examined: Reason? = none

pub live played = @saved.value
pub live is_save_unreadable = @saved.is_unreadable

// During a replay, the web and the vane show only what has been heard again so far.
live heard: List<Reason> = if @scene is :replay(so_far) { so_far } else { @played.heard() }

pub live mind = mind_after(@heard)
pub live loose_ends = @played.loose_ends()
pub live newest: Reason? = @heard.last()
pub live lit: Reason? = if @scene is :talking(answer) { answer } else { pointing.chosen }

// The clock doesn't move on until she has left the conversation.
pub live errand = @played.asked.size - if @scene is :talking(_) { 1 } else { 0 }

// A first week is saved at once, so that a reload or a second tab finds its town. A save that can't
// be read is left until she asks something, and until then the page goes on saying that it's lost.
pub fn keep_town() {
  if @saved.found is none and not @saved.is_unreadable {
    // `change` saves its result even if that's no different. It starts from the newest save, or
    // from the default if there's none, so unlike `set` it keeps a week that another tab has just
    // saved.
    @saved.change(_ => {})
  }
}

pub fn visit(person: Person) { show(:doorstep(person)) }

pub fn leave() { show(:street) }

pub fn ask(question: Question) {
  promised = forecast(@played, question)
  if @saved.change(it => ask_as_forecast(edit it, question, promised))
      and @played.heard().last() is some(answer) {
    show(:talking(answer))
  }
}

pub fn begin_again(beginning: Beginning) {
  lot = Random.below(lots)
  @saved.change(it => it.begin_again(beginning, lot))
  leave()
}

// Only this scene has what she didn't hear, so the web and the vane go on showing Friday.
pub fn look_ahead() {
  if @played.hindsight() is some(whole) { show(:year_later(whole)) }
}

pub action shuffle() {
  restart if running

  var order = @played.heard()
  var chance = random.new(Random.below(1 << 32))
  chance.shuffle(edit order)
  show(:replay([]))
  for count in 1..=order.size {
    await sleep(750ms)
    if @scene is not :replay(_) { return }
    @scene = :replay(order[..count])
  }
}

pub fn examine(reason: Reason?) {
  @examined = reason
  if reason is not none { Window.focus("examined") }
}

// The button that was pressed goes with the old scene, so the new one's heading takes the focus.
fn show(next: Scene) {
  @scene = next
  @examined = none
  pointing.choose(none)
  Window.scroll("journal", 0, 0)
  Window.focus("scene")
}
