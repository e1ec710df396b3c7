// The keeper's hand, which moves things round the nest by a drag or by two presses.
import browser
import page
import extra/sortable/dragging
import ./art/nest_art { Point, spot_at }
import ./game
import ./rules/moves { Held, Spot, can_hold, held_from, put_down }
import ./rules/nest { Place, most_lumps }
import ./rules/phoenix { Phoenix, Refusal }

pub var held: Held? = none

// The point of the nest that the held thing has been dragged to.
pub var dragged_to: Point? = none

// Why the last thing that was tried couldn't be done.
pub var notice: Text? = none

// This counts the refusals, so that the same notice is announced again.
pub var refusals = 0

// The bird as it would be if the drag ended now.
pub live preview = after_drop(game.bird, @held, @dragged_to)

// Where the held thing lies in the preview, if it's in the nest at all.
pub live held_at = place_in(@preview, @held, game.bird)

live drag = dragging.drag<Held>(
  on.lift: lift(value),
  on.follow: follow(),
  on.drop: drop(),
  on.cancel: let_go(),
)

// Picks a thing up, if it's there to be had. Another tab may have moved a lump since it was
// pressed.
pub fn hold(thing: Held?) {
  if thing is some(wanted) and not can_hold(game.bird, wanted) {
    let_go()
    if wanted == :jar_lump and game.bird.lump_refusal() is some(refusal) { explain(refusal) }
  } else {
    @held = thing
    if thing is not none { @notice = none }
  }
}

// The first press picks a thing up, and the second puts it down. A keepsake can't go in the jar,
// so there it's traded for a lump.
pub fn press(spot: Spot) {
  if @held is none or (spot == :jar and @held is some(:keepsake(_))) {
    hold(held_from(game.bird, spot))
  } else {
    put(spot)
  }
}

pub fn grab(spot: Spot, handle: EventHandle) {
  if held_from(game.bird, spot) is some(thing) { @drag.begin(thing, handle, on_handle: true) }
}

pub fn let_go() {
  @drag.stop()
  @held = none
  @dragged_to = none
  @notice = none
}

pub fn withdraw_notice() { @notice = none }

fn lift(thing: Held) {
  // Without this, a drag that ends where it began would count as a press too.
  @drag.capture_in(document.element("div#nest"))
  hold(thing)
  if @held is not none { follow() }
}

fn follow() {
  board = page.rect("#nest") else return
  x = (@drag.pointer.x - board.x) * 100.0 / board.width
  y = (@drag.pointer.y - board.y) * 100.0 / board.height
  @dragged_to = Point { x, y }
}

fn drop() { put(target(@dragged_to)) }

fn put(to: Spot?) {
  carried = copy @held
  let_go()
  if carried is some(thing) and to is some(spot) {
    game.move(thing, spot) catch refusal { explain(refusal) }
  }
}

action explain(refusal: Refusal) {
  restart if running

  @notice = reason_for(refusal)
  @refusals += 1
  Window.scroll_into_view("outlook")
  await sleep(5s)
  @notice = none
}

// The hand only ever has what `can_hold` allows, on a last night, so it meets no other refusal. A
// move that another tab has overtaken isn't refused: this tab catches up instead.
fn reason_for(refusal: Refusal) -> Text {
  match refusal {
    :jar_is_empty => "The jar is empty. Each wish that's granted puts a lump in it."
    :too_many_lumps => "A nest takes no more than {most_lumps} lumps of frankincense."
    :not_a_gap => "A lump from the jar has to go in a gap."
    else => panic("the hand had something that it can't hold")
  }
}

fn target(dragged_to: Point?) -> Spot? { spot_at(try dragged_to) }

fn after_drop(take bird: Phoenix, held: Held?, dragged_to: Point?) -> Phoenix {
  if held is some(thing) and target(dragged_to) is some(spot) {
    // A drop that would be refused changes nothing, and is explained if it's made.
    put_down(edit bird, thing, spot) catch _ {}
  }

  bird
}

fn place_in(preview: Phoenix, held: Held?, saved: Phoenix) -> Place? {
  newly_laid = preview.nest.lumps.first_where(place => not saved.nest.lumps.has(place))
  match try held {
    :keepsake(keepsake) => preview.nest.place_of(keepsake)
    :laid_lump(from) if preview.nest.lumps.has(from) => from
    else => newly_laid
  }
}
