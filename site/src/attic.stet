// The frame around the web, which can be zoomed and dragged.
import page
import extra/zoomable { Zoom, Zoomable }
import extra/zoomable/zoom { Extent, drawn_at }
import ./cobweb { Cobweb, Legend }
import ./game
import ./layout
import ./reasons { Reason }

// Any other screen is small. This has to agree with attic.css, which hides the key on those.
const large_screen = "(width > 700px) and (height > 480px)"

pub view Attic() {
  var zoom = Zoom()
  var has_conversation_zoomed = false
  live discussed: Reason? = if game.scene is :talking(answer) { answer } else { none }

  // The whole web is too small to read on a phone, so each conversation zooms in on its reason
  // and on the one above it.
  task follow_conversation {
    restart on @discussed

    // The screen may have been turned since the last conversation began, so it isn't asked again.
    if @has_conversation_zoomed { @zoom = Zoom() }
    @has_conversation_zoomed = false

    reason = @discussed else return
    if Window.matches_media(large_screen) { return }
    place = layout.place(reason)
    @zoom = Zoom(scale: 2.2, x: place.x / layout.width, y: (place.y - 75.0) / layout.height)
    @has_conversation_zoomed = true
  }

  // A card or a face that's out of the frame comes to its middle, or as near as the edges allow.
  fn follow_keyboard() {
    // A click or a tap gives the focus too, but it isn't then :focus-visible.
    focused = page.rect(".hanging :focus-visible") else return
    picture = page.rect(".hanging") else return

    // The picture may still be gliding, so this asks where the card will be once it has stopped.
    (left, width) = ((focused.x - picture.x) / picture.width, focused.width / picture.width)
    (top, height) = ((focused.y - picture.y) / picture.height, focused.height / picture.height)
    if is_framed(left, width, @zoom.x, @zoom.scale)
        and is_framed(top, height, @zoom.y, @zoom.scale) {
      return
    }

    @zoom = Zoom(scale: @zoom.scale, x: left + width / 2.0, y: top + height / 2.0)

    // In a magnified page, the browser has scrolled to where the card was.
    Window.scroll_into_view("attic")
  }

  <section class="attic" id="attic">
    <Zoomable label="The web of her reasons" zoom={edit @zoom} most={4.0}>
      <div class="hanging" on.focusin={follow_keyboard()}><Cobweb/></div>
    </Zoomable>
    <footer><Legend/></footer>
  </section>
}

// Whether a stretch of the picture is wholly in the frame, across or down. It's given in shares of
// the picture, which is just the frame's size until it's zoomed.
fn is_framed(start: F64, length: F64, middle: F64, scale: F64) -> Bool {
  unit = Extent(1.0, 1.0)
  drawn_at(start, middle, scale, unit) >= 0.0
    and drawn_at(start + length, middle, scale, unit) <= 1.0
}
