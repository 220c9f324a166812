// The view from Marta's roof, with the town to the left and the sea to the right.
import ./game
import ./vane { Vane }

pub view Sky() {
  <div class="sky">
    <svg
      viewBox="-300 0 600 330"
      role="img"
      aria-label="The weathervane: {game.mind.pull(:stay)} for staying, {game.mind.pull(:go)} for going"
    >
      <g transform="translate(0 282)"><Vane/></g>
    </svg>
  </div>
}
