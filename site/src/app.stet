import ./calendar { Calendar }
import ./errands { Doorstep, Street, Talk }
import ./game

view Page() {
  <main class="game light">
    <div class="journal" id="journal">
      <h1>"Should Marta Leave Town"</h1>
      <Calendar/>
      match game.scene {
        :street => <Street/>
        :doorstep(person) => <Doorstep person={person}/>
        :talking(reason) => <Talk reason={reason}/>
      }
    </div>
  </main>
}
