// The cards of the web as a list in ordinary type, since a phone draws them too small to read.
import icons { Icon }
import widgets/dialog
import ./game
import ./reasons { Topic, heading }
import ./related { Related }

pub view HerReasons() {
  var is_open = false

  <button class="ghost small opener" on.click={@is_open = true}>
    <Icon name={icons.list}/>"Her reasons"
  </button>
  if @is_open {
    <dialog.Dialog aria-label="All that she holds" on.close={@is_open = false}>
      <div class="scene">
        <h2 tabindex="-1" autofocus>"Her reasons"</h2>
        for topic in Topic.all {
          <Related title={heading(topic)} reasons={game.mind.held_on(topic)} is_roomy={true}/>
        }
        <button on.click={@is_open = false}>"Close"</button>
      </div>
    </dialog.Dialog>
  }
}
