// How far the viewer has walked round the tower.

const sweep_milliseconds = 1600.0
const degrees_per_pixel = 0.4

// A drag that ends this close to the front is taken to mean the front.
const snap_degrees = 4.0

// This is in degrees, from -180 to 180. The illusion only holds at 0.
pub var turn = 0.0

// Where the tower is, or where it's on its way to.
pub var goal = 0.0

type Grip = loose | held | dragged

var grip = Grip.loose

pub live is_revealing = @goal != 0.0

// The engraving is only sketched while this is true, which keeps the turning smooth.
pub live is_moving = sweep.running or settle.running

action settle() {
  restart if running

  await sleep(200ms)
}

pub fn set(degrees: F64) {
  sweep.stop()
  @turn = degrees
  @goal = degrees
  settle()
}

// This is a jump and not a turn, so there's nothing to sketch.
pub fn face_front() {
  sweep.stop()
  @turn = 0.0
  @goal = 0.0
}

pub fn take_hold() { @grip = :held }

// A drag that began somewhere else, as in selecting text, does nothing.
pub fn drag(pixels: F64) {
  if @grip == :loose { return }
  set((@turn - pixels * degrees_per_pixel + 180.0).floor_mod(360.0) - 180.0)
  @grip = :dragged
}

pub fn let_go() {
  if @grip == :dragged and @turn.abs() < snap_degrees { set(0.0) }
  @grip = :loose
}

pub fn reveal_or_restore(revealing_turn: F64) {
  @goal = if @is_revealing { 0.0 } else { revealing_turn }
  if Window.matches_media("(prefers-reduced-motion: reduce)") { set(@goal) } else { sweep() }
}

action sweep() {
  restart if running

  from = @turn
  start = await Window.next_frame()
  loop {
    progress = (await Window.next_frame() - start) / sweep_milliseconds
    if progress >= 1.0 { break }
    @turn = from + (@goal - from) * progress * progress * (3.0 - 2.0 * progress)
  }

  @turn = @goal
}
