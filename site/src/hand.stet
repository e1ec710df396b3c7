// The keeper's hand, which moves keepsakes round the nest by a drag or by two presses.
import browser
import page
import extra/sortable/dragging
import ./art/nest_art { Point, place_at }
import ./game
import ./rules/keepsakes { Keepsake }
import ./rules/nest { Place }
import ./rules/phoenix { Phoenix }

pub helper keepers_hand() {
  pub var held: Keepsake? = none

  // The point of the nest that the held keepsake has been dragged to.
  pub var dragged_to: Point? = none

  // The bird as it would be if the drag ended now.
  pub live preview = after_drop(game.bird, @held, @dragged_to)

  live drag = dragging.drag<Keepsake>(
    on.lift: lift(value),
    on.follow: follow(),
    on.drop: drop(),
    on.cancel: let_go(),
  )

  pub fn hold(keepsake: Keepsake?) { @held = keepsake }

  // The first press picks a keepsake up, and the second puts it down.
  pub fn press(place: Place) {
    if @held is some(keepsake) {
      game.move(keepsake, place)
      let_go()
    } else {
      @held = keepsake_at(place)
    }
  }

  pub fn grab(place: Place, handle: EventHandle) {
    if keepsake_at(place) is some(keepsake) { @drag.begin(keepsake, handle, on_handle: true) }
  }

  pub fn let_go() {
    @drag.stop()
    @held = none
    @dragged_to = none
  }

  fn lift(keepsake: Keepsake) {
    // Without this, a drag that ends where it began would count as a press too.
    @drag.capture_in(document.element("div#nest"))
    @held = keepsake
    follow()
  }

  fn follow() {
    board = page.rect("#nest") else return
    x = (@drag.pointer.x - board.x) * 100.0 / board.width
    y = (@drag.pointer.y - board.y) * 100.0 / board.height
    @dragged_to = Point { x, y }
  }

  fn drop() {
    if @held is some(keepsake) and target(@dragged_to) is some(place) { game.move(keepsake, place) }
    let_go()
  }
}

fn keepsake_at(place: Place) -> Keepsake? { game.bird.forecast().piece_at(place)?.keepsake() }

fn target(dragged_to: Point?) -> Place? { place_at(try dragged_to) }

fn after_drop(take bird: Phoenix, held: Keepsake?, dragged_to: Point?) -> Phoenix {
  if held is some(keepsake) and target(dragged_to) is some(place) { bird.move(keepsake, place) }
  bird
}
