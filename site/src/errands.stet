// Choosing whom to visit and what to ask, and hearing the answer.
import icons { Icon }
import ./changes
import ./forecast { forecast }
import ./game
import ./mind { mind_after }
import ./portraits { Portrait }
import ./reasons { Question, Reason }
import ./script { conversation, doorstep }
import ./town { Person, teller }

pub view Street() {
  <section class="scene">
    if game.played.asked.is_empty() {
      if game.is_save_unreadable {
        <p role="alert"><b>"The saved week couldn’t be read, so this is a new one."</b></p>
      }
      <p class="premise">
        "Marta mends barometers in Porto Manso. An observatory on the far side of the world has "
        "offered her a job, and wants an answer by Friday night. "
        <strong>"You choose her errands. She makes up her own mind."</strong>
      </p>
    }
    <h2 id="scene" tabindex="-1">"Whom should she visit?"</h2>
    <ul class="doors">
      for person in Person.all { <li><Door person={person}/></li> }
    </ul>
  </section>
}

view Door(person: Person) {
  live questions = game.played.questions_for(person).size

  <button
    class="plain door"
    disabled={@questions == 0}
    aria-label="Visit {person.title}"
    aria-describedby="door-{person.name}"
    on.click={game.visit(person)}
  >
    <Portrait person={person}/>
    <span class="who"><b>{person.title}</b><small>{person.role}</small></span>
    <span class="note" id="door-{person.name}">
      if not game.played.can_find(person) {
        {person.excuse}
      } else if @questions == 0 {
        "Nothing to ask"
      } else {
        {@questions.with_noun("question", "questions")}
      }
    </span>
  </button>
}

view Host(person: Person) {
  <header class="host">
    <Portrait person={person}/>
    <hgroup><h2 id="scene" tabindex="-1">{person.title}</h2><p>{person.role}</p></hgroup>
  </header>
}

pub view Doorstep(person: Person) {
  <section class="scene">
    <Host person={person}/>
    <p>{doorstep(person)}</p>
    <h3>"There’s time for one question"</h3>
    for question in game.played.questions_for(person) { <QuestionButton question={question}/> }
    <button class="ghost back" on.click={game.leave()}>
      <Icon name={icons.arrow_left}/>"Visit someone else"
    </button>
  </section>
}

view QuestionButton(question: Question) {
  live words = conversation(question).question

  <button
    class="plain question"
    aria-label={@words}
    aria-describedby="aim-{question.name} forecast-{question.name}"
    on.click={game.ask(question)}
  >
    <span>"“{@words}”"</span>
    <small id="aim-{question.name}">
      if question.raised_against is some(tested) {
        "Tests “{tested.label}”"
      } else {
        "May give her a reason to {question.topic.side.name}"
      }
    </small>
    <span class="forecast" id="forecast-{question.name}">
      {forecast(game.played, question).in_words(game.mind)}
    </span>
  </button>
}

pub view Talk(answer: Reason) {
  live talk = conversation(answer)
  live before = mind_after(game.played.heard().filter(it => it != answer))

  <section class="scene">
    <Host person={teller(answer)}/>
    <p class="asked">"“{@talk.question}”"</p>
    <p>{@talk.scene}</p>
    <p>{@talk.answer}</p>
    <div class="outcome">
      <ul>
        <li><span class="stamp new">"New"</span>" {answer.label}"</li>
        for change in changes.between(@before, game.mind) {
          <li>
            <span class="stamp {change.now.name}">{changes.verb(change.now)}</span>
            " {change.reason.label}"
          </li>
        }
      </ul>
      <p>{changes.swing(@before, game.mind)}</p>
    </div>
    <button class="primary" on.click={game.leave()}>
      if game.played.is_over() { "Go home and write" } else { "Walk on" }
      <Icon name={icons.arrow_right}/>
    </button>
  </section>
}
