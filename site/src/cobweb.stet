// The web of reasons: threads in SVG, with a card in HTML over each knot.
import ./argument { Status }
import ./forecast { forecast }
import ./game
import ./layout
import ./portraits { Portrait }
import ./reasons { Question, Reason, objections }
import ./script { conversation }
import ./town { teller }

pub view Cobweb() {
  <div class="web">
    <svg viewBox="0 0 {layout.width} {layout.height}" aria-hidden="true">
      <path class="silk" d={layout.cobweb}/>
      <Threads/>
      <circle class="hub" cx={layout.width / 2.0} cy="0" r="9"/>
    </svg>
    for reason in Reason.all {
      if game.mind.status(reason) is some(status) { <Card reason={reason} status={status}/> }
    }
    for question in game.loose_ends { <LooseEnd question={question}/> }
  </div>
}

view Threads() {
  for question in game.loose_ends {
    curve = if question.raised_against is some(tested) {
      layout.thread(question, tested)
    } else {
      layout.tether(question)
    }
    <path class="loose" d={curve.path()}/>
  }
  for motive in Reason.all.filter(it => it.is_motive()) {
    status = game.mind.status(motive) else continue
    <path
      class="tether {motive.topic.side.name} {status.name}"
      d={layout.tether(motive).path()}
      stroke-width={F64(motive.topic.weight) * 1.3}
      style.transition-delay="{ripple_ms(motive)}ms"
    />
  }
  for at, objection in objections key at {
    status = game.mind.status(objection.from) else continue
    if not game.mind.holds(objection.to) { continue }
    curve = layout.thread(objection.from, objection.to)
    <g class="objection {status.name}" style.transition-delay="{ripple_ms(objection.from)}ms">
      <path d={curve.path()}/>
      <polygon points={curve.arrowhead()}/>
    </g>
  }
}

view Card(reason: Reason, status: Status) {
  <button
    class="plain reason {status.name}"
    class.lit={game.lit == reason}
    aria-label="{reason.label}: {status.word}"
    style.left="{left(reason)}%"
    style.top="{top(reason)}%"
    style.width="{100.0 * layout.card_width / layout.width}%"
    style.height="{100.0 * layout.card_height / layout.height}%"
    style.transition-delay="{ripple_ms(reason)}ms"
    data-pull={if reason.is_motive() { reason.topic.side.name } else { none }}
    on.click={game.examine(reason)}
  >
    if reason.is_motive() {
      <span class="weight">"{reason.topic.side.name} {"●".repeat(reason.topic.weight)}"</span>
    }
    <span class="label">{reason.label}</span>
  </button>
}

// A question that has occurred to her. It leads to the door of whoever can answer it.
view LooseEnd(question: Question) {
  live person = teller(question)
  live is_in = game.played.can_find(@person)

  // This is about her next errand. It names the hour, since a conversation's clock is one behind.
  live hint = if @is_in {
    ahead = forecast(game.played, question).in_words(game.mind)
    "Ask {@person.title}: “{conversation(question).question}” {ahead}"
  } else {
    "{@person.title} would know, but not in the {game.played.hour().name}. {@person.excuse}."
  }

  <button
    class="plain knot"
    aria-label={@hint}
    aria-disabled={not @is_in}
    data-tip={@hint}
    style.left="{left(question)}%"
    style.top="{top(question)}%"
    on.click={if @is_in { game.visit(@person) }}
  >
    <Portrait person={@person}/>
    <span class="mark">"?"</span>
  </button>
}

pub view Legend() {
  <ul class="legend" aria-label="Key">
    for status in Status.all { <li><i class="swatch {status.name}"></i>{status.word}</li> }
    <li><b>"→"</b>"objects to"</li>
    <li class="hint">"Click any card to see why"</li>
  </ul>
}

fn left(reason: Reason) -> F64 { 100.0 * layout.place(reason).x / layout.width }

fn top(reason: Reason) -> F64 { 100.0 * layout.place(reason).y / layout.height }

// A change spreads from the newest reason one row at a time, so that the eye can follow it.
fn ripple_ms(reason: Reason) -> Int {
  newest = game.newest else return 0
  250 * (layout.row(newest) - layout.row(reason)).abs()
}
