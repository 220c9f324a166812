import widgets/toasts
import widgets/tooltips
import ./calendar { Calendar }
import ./closer_look { CloserLook }
import ./cobweb { Cobweb, Legend }
import ./errands { Doorstep, Street, Talk }
import ./game
import ./last_night { LastNight }
import ./menu { Menu }
import ./replay { Replay }
import ./sky { Sky }

view Page() {
  <main class="game light">
    <div class="journal" id="journal">
      <h1>"Should Marta Leave Town"</h1>
      <Calendar/>
      match game.scene {
        :street if game.played.is_over() => <LastNight/>
        :street => <Street/>
        :doorstep(person) => <Doorstep person={person}/>
        :talking(reason) => <Talk reason={reason}/>
        :replay(heard) => <Replay heard={heard}/>
      }
      <Menu/>
    </div>
    <div class="stage">
      <Sky/>
      <section class="attic" aria-label="Her reasons">
        <div class="hanging"><Cobweb/></div>
        <footer><Legend/></footer>
      </section>
    </div>
    <CloserLook/>
    <toasts.ToastList/>
    <tooltips.Tooltips/>
  </main>
}
