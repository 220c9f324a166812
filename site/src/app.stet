import widgets/toasts
import widgets/tooltips
import ./attic { Attic }
import ./calendar { Calendar }
import ./closer_look { CloserLook }
import ./errands { Doorstep, Street, Talk }
import ./game
import ./last_night { LastNight }
import ./menu { Menu }
import ./pointing
import ./replay { Replay }
import ./sky { Sky }
import ./year_later { YearLater }

// A week is forgotten only if the player agrees to it. Otherwise it changes only by a question,
// though a first week is saved before she has asked one.
claim before game.begin_again(beginning) { menu.ask_how_to_begin returned some(beginning) }

claim never uses Storage.set except [game.keep_town, game.ask, game.begin_again]

view Page() {
  <main
    class="game light"
    on.pointermove={pointing.move_mouse(event, none)}
    on.pointerleave={pointing.leave_window(event)}
  >
    <div class="journal" id="journal">
      <h1>"Should Marta Leave Town"</h1>
      <Calendar/>
      match game.scene {
        :street if game.played.is_over() => <LastNight/>
        :street => <Street/>
        :doorstep(person) => <Doorstep person={person}/>
        :talking(answer) => <Talk answer={answer}/>
        :replay(heard) => <Replay heard={heard}/>
        :year_later(whole) => <YearLater whole={whole}/>
      }
      <Menu/>
    </div>
    <div class="stage">
      <Sky/>
      <Attic/>
    </div>
    <CloserLook/>
    <toasts.ToastList/>
    // An open tip keeps its words, so this closes one whose forecast is out of date.
    <tooltips.Tooltips key={game.played.heard()}/>
  </main>
}
