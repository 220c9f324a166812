// The weathervane, which swings to match her lean. The top of the roof is at (0, 0).
import browser
import ./game
import ./reasons { Side }
import ./swallow { Swing, heading_for, on_dial }

const reduced_motion = "(prefers-reduced-motion: reduce)"

pub view Vane() {
  var is_motion_reduced = Window.matches_media(reduced_motion)
  var swing = Swing { heading: heading_for(game.mind.lean()) }
  live target = heading_for(game.mind.lean())
  live has_doubts = game.mind.verdict.any((_, status) => status == :in_doubt)

  task follow_setting {
    window.match_media(reduced_motion).on_change(change => @is_motion_reduced = change.matches)
  }

  task turn {
    restart on @target, @has_doubts, @is_motion_reduced

    if @is_motion_reduced {
      @swing = Swing { heading: @target }
      return
    }

    var last_frame = await Window.next_frame()
    while @has_doubts or @swing != (Swing { heading: @target }) {
      now = await Window.next_frame()
      wobble = if @has_doubts { swallow.tremble(now) } else { 0.0 }
      @swing.advance(@target + wobble, min(now - last_frame, 50.0) / 1000.0)
      last_frame = now
    }
  }

  <g class="vane">
    <path class="iron pole" d="M0,4 V-176"/>
    <Arm side={:stay}/>
    <Arm side={:go}/>
    <g transform="translate(0 -110)"><Dial heading={@swing.heading}/></g>
    <g class="swallow" transform="translate(0 -174)">
      for at, facet in swallow.facets(@swing.heading) key at {
        <polygon points={facet.outline} fill="hsl(22 68% {facet.lightness}%)"/>
      }
    </g>
  </g>
}

view Dial(heading: F64) {
  <ellipse class="iron ring" rx="122" ry="31.7"/>
  for lean in -6..=6 {
    stud = on_dial(heading_for(lean), 122.0)
    <circle class="stud" class.stay={lean < 0} class.go={lean > 0} cx={stud.x} cy={stud.y} r="3"/>
  }
  <polygon class="arrow" points={swallow.arrow_outline(heading)}/>
}

// Each arm carries a sign with the weight that stands on its side.
view Arm(side: Side) {
  outward = if side == :go { 1 } else { -1 }

  <path
    class="iron"
    transform="scale({outward} 1)"
    d="M0,-54 H112 M0,-12 C6,-40 30,-54 52,-50 C70,-45 62,-24 48,-28 C40,-31 44,-41 51,-38"
  />
  <g class="sign {side.name}" transform="translate({outward * 162} -54)">
    <rect x="-52" y="-17" width="104" height="34" rx="17"/>
    <text y="6">"{side.name} {game.mind.pull(side)}"</text>
  </g>
}
