// How it all turned out, and whether she was right.
import ./epilogue
import ./game
import ./mind { Mind }
import ./reasons { Topic, heading }

pub view YearLater(whole: Mind) {
  <section class="scene">
    <h2 id="scene" tabindex="-1">"A year later"</h2>
    <p>
      if game.mind.decision() == :go { "Marta sailed. " } else { "Marta stayed. " }
      "By now she knows all that the town could have told her, if she’d had time for every question."
    </p>
    for topic in Topic.all { <Outcome topic={topic} whole={whole}/> }
    <div class="reckoning">
      <p class="pulls">
        "Stay {whole.pull(:stay)}, go {whole.pull(:go)}."
        if whole.lean() == 0 { " On a tie, she stays." }
      </p>
      <p>{epilogue.judgment(whole, game.mind.decision())}</p>
    </div>
    <button on.click={game.leave()}>"Back to the letter"</button>
  </section>
}

view Outcome(topic: Topic, whole: Mind) {
  live friday = game.mind.status(topic.motive)

  <section class="fate" aria-label={heading(topic)}>
    <h3>{heading(topic)}</h3>
    <p class="motive">"“{topic.motive.label}”"</p>
    <dl>
      <div>
        <dt>"On Friday"</dt>
        <dd class="stamp {@friday?.name else "unheard"}">{epilogue.thought(@friday)}</dd>
      </div>
      <div>
        <dt>"In the end"</dt>
        if whole.stands(topic.motive) {
          <dd class="stamp standing">"held"</dd>
        } else {
          <dd class="stamp defeated">"fell"</dd>
        }
      </div>
    </dl>
    <p class="passage">{epilogue.passage(topic, whole, game.mind.decision())}</p>
  </section>
}
