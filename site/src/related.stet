// A list of reasons with their statuses, each of which opens its own closer look.
import ./argument { Status }
import ./game
import ./reasons { Reason }

// In a roomy list, each row is tall enough for a finger.
pub view Related(title: Str, reasons: [Reason], is_roomy: Bool = false) {
  if reasons.is_empty() { return }
  <h3>{title}</h3>
  <ul class.roomy={is_roomy} aria-label={title}>
    for reason in reasons {
      status = game.mind.status(reason) else continue
      <li><Mention reason={reason} status={status}/></li>
    }
  </ul>
}

view Mention(reason: Reason, status: Status) {
  <button class="plain mention" on.click={game.examine(reason)}>
    <span class="stamp {status.name}">{status.word}</span>" {reason.label}"
  </button>
}
