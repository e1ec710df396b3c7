// Plays a script in the scene, a beat at a time.
import ./script { Beat, Pose }
import ./sound

// The last beat of a script stays until something else happens.
pub var beat: Beat? = none

// This counts the beats, so that the scene starts its animation afresh for each.
pub var beats_played = 0

// Whether a guest is on the roof, or is still to come in this script.
pub var are_guests_due = false

pub live pose = @beat?.pose else Pose.resting

pub action play(beats: List<Beat>) {
  restart if running

  // In a small window, the button that asked for this is a long way below the bird.
  Window.scroll_into_view("stage")
  for at, next in beats {
    @beat = next
    @are_guests_due = beats[at..].any(later => later.guest is not none)
    @beats_played += 1
    sound.accompany(next.pose)
    await sleep(next.pace.time)
  }
}

pub fn stop() {
  play.stop()
  @beat = none
  @are_guests_due = false
}
