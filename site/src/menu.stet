// The foot of the page: how Marta thinks, her reasons, and a way to begin again.
import icons { Icon }
import widgets/dialog
import ./game
import ./her_reasons { HerReasons }
import ./week { Beginning }

type Offer = closed | open | accepted(Beginning)

var offer = Offer.closed

pub view Menu() {
  var is_explaining = false

  <footer class="menu">
    <button class="ghost small" on.click={@is_explaining = true}>
      <Icon name={icons.book_open}/>"How she thinks"
    </button>
    <HerReasons/>
    if not game.played.asked.is_empty() {
      <button class="ghost small" on.click={offer_new_week()}>
        <Icon name={icons.rotate_ccw}/>"Back to Monday"
      </button>
    }
  </footer>
  if @is_explaining { <Rules on.close={@is_explaining = false}/> }
  if @offer == :open { <NewWeek/> }
}

action offer_new_week() {
  skip if running

  if await ask_how_to_begin() is some(beginning) { game.begin_again(beginning) }
}

// dialog.confirm has only two answers, so this does the same for three. None keeps this week.
pub fn ask_how_to_begin() -> Beginning? {
  @offer = :open
  await until @offer != :open
  if @offer is :accepted(beginning) { beginning } else { none }
}

view NewWeek() {
  <dialog.AlertDialog aria-label="Go back to Monday?" on.close={@offer = :closed}>
    <div class="scene">
      <h2>"Go back to Monday?"</h2>
      <p>
        "Marta will forget all that she has heard this week. In the same town, each question gets the same answer again. In a new one, it may not."
      </p>
      <button class="primary" on.click={@offer = :accepted(:new_town)}>"A new town"</button>
      <button on.click={@offer = :accepted(:same_town)}>"The same town again"</button>
      <button autofocus on.click={@offer = :closed}>"Keep this week"</button>
    </div>
  </dialog.AlertDialog>
}

view Rules(on.close) {
  <dialog.Dialog aria-label="How Marta thinks" on.close={on.close()}>
    <div class="scene">
      <h2 tabindex="-1" autofocus>"How Marta thinks"</h2>
      <p>
        "Her father needs her, unless the neighbor can help, unless the neighbor is moving. Each arrow in the web is an “unless”."
      </p>
      <p>
        <span class="stamp standing">"Standing"</span>
        " Every objection that she has heard to it is defeated."
      </p>
      <p>
        <span class="stamp defeated">"Defeated"</span>
        " An objection to it stands. Defeat them all, and it’s rescued."
      </p>
      <p>
        <span class="stamp in_doubt">"In doubt"</span>
        " It depends on a circle of objections that nothing settles."
      </p>
      <p>
        "Only the motives in the top row pull on the weathervane, each by its dots, and only while they stand. On Friday night she goes if going outweighs staying. On a tie, she stays."
      </p>
      <p>
        "Each question has a forecast of where it would leave the vane, looking just that one question ahead, and gives two if it depends on the answer."
      </p>
      <p>
        "An answer may confirm a fear, as well as lay one to rest. Towns differ in which answers do, so what she’s told this week may not be so in another."
      </p>
      <p>"What she has heard matters. The order in which she heard it never does."</p>
      <button on.click={on.close()}>"Close"</button>
    </div>
  </dialog.Dialog>
}
