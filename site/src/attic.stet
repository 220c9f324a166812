// The frame around the web, which can be zoomed and dragged.
import extra/zoomable { Zoom, Zoomable }
import ./cobweb { Cobweb, Legend }
import ./game
import ./layout
import ./reasons { Reason }

pub view Attic() {
  var zoom = Zoom()
  live discussed: Reason? = if game.scene is :talking(reason) { reason } else { none }

  // The whole web is too small to read on a phone, so each conversation zooms in on its reason
  // and on the one above it.
  task follow_conversation {
    restart on @discussed

    if not Window.matches_media("(max-width: 700px), (max-height: 480px)") { return }
    @zoom = if @discussed is some(reason) {
      place = layout.place(reason)
      Zoom(scale: 2.2, x: place.x / layout.width, y: (place.y - 75.0) / layout.height)
    } else {
      Zoom()
    }
  }

  <section class="attic">
    <Zoomable label="Her reasons" zoom={edit @zoom} most={4.0}>
      <div class="hanging"><Cobweb/></div>
    </Zoomable>
    <footer><Legend/></footer>
  </section>
}
