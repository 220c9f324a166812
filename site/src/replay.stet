// After the letter, the same conversations can be heard again in a shuffled order.
import icons { Icon }
import ./game
import ./mind { mind_after }
import ./reasons { Reason }
import ./timetable { errands }

pub view Replay(heard: [Reason]) {
  <section class="scene">
    <h2 id="scene" tabindex="-1">"The same week, shuffled"</h2>
    <p>
      "Suppose she had heard the same {errands} things in another order, even answers before their questions. Watch the swallow."
    </p>
    <Chart heard={heard}/>
    <p class="progress" role="status">
      if heard.size == errands {
        "Stay {game.mind.pull(:stay)}, go {game.mind.pull(:go)}. "
        "She would {game.mind.decision().name}, just the same."
      } else if heard.last() is some(latest) {
        "{heard.size} of {errands}: “{latest.label}”"
      }
    </p>
    <div class="row">
      <button class="primary" on.click={game.shuffle()}>
        <Icon name={icons.shuffle}/>"Shuffle again"
      </button>
      <button on.click={game.leave()}>"Back to the letter"</button>
    </div>
  </section>
}

// Her lean after each conversation, as it happened and as it's being replayed.
view Chart(heard: [Reason]) {
  <figure>
    <svg viewBox="-10 -96 356 192" role="img" aria-label="Her lean after each conversation">
      <rect class="go" x="-10" y="-96" width="356" height="96"/>
      <rect class="stay" x="-10" width="356" height="96"/>
      <text y="-80">"go"</text>
      <text y="88">"stay"</text>
      <polyline class="lived" points={course(game.played.heard())}/>
      <polyline class="shuffled" points={course(heard)}/>
    </svg>
    <figcaption>
      <span class="lived">"As you played it"</span>
      <span class="shuffled">"Shuffled"</span>
    </figcaption>
  </figure>
}

fn course(heard: [Reason]) -> Text {
  List.filled_by(heard.size + 1, at => "{24 * at},{-14 * mind_after(heard[..at]).lean()}").join(" ")
}
