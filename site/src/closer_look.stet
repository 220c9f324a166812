// A dialog about one reason: why it stands or doesn't, and where she heard it.
import widgets/dialog
import ./explain
import ./game
import ./portraits { Portrait }
import ./related { Related }
import ./script { conversation }
import ./town { teller }

pub view CloserLook() {
  reason = game.examined else return
  status = game.mind.status(reason) else return
  objectors = explain.objectors(reason, game.mind)

  <dialog.Dialog aria-label={reason.label} on.close={game.examine(none)}>
    <div class="scene">
      <h2 id="examined" tabindex="-1" autofocus>"“{reason.label}”"</h2>
      <p class="why">
        "{explain.why(status, not objectors.is_empty())} {explain.pull(reason, status)}"
      </p>
      <Related title="Objections to it" reasons={objectors}/>
      <Related title="It objects to" reasons={explain.targets(reason, game.mind)}/>
      <h3>"Where it came from: {teller(reason).title}"</h3>
      <div class="source">
        <Portrait person={teller(reason)}/>
        <p>"{conversation(reason).scene} {conversation(reason).answer}"</p>
      </div>
      <button on.click={game.examine(none)}>"Close"</button>
    </div>
  </dialog.Dialog>
}
