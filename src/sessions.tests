// Draws stacks for the gap advice, with uneven steps of focus, for either of the pretend cameras.
import random
import ./picture { Picture }
import ./scenes
import ./waves { Camera, Subject, Take }

// The seed chooses the steps, the noise and any texture.
pub data Session { noise: Noise, is_far_to_near: Bool = false, seed: u32 }
pub type Noise = Int where 0 <= it <= 4

// In scenes.tests, a focus is a column of the slope. In waves.tests, it's a depth from 0 to 32.
pub type Setup = scenes | waves(Studio)

// The subject is a slope or three cards, and each shot's flash is off by up to `flash` percent.
pub data Studio { is_slope: Bool, flash: Flash, backdrop: Bright? }
pub type Flash = Int where 0 <= it <= 8

// A backdrop of this shade may burn out in none of the shots, in some or in all.
pub type Bright = Int where 230 <= it <= 280

pub const three_cards = Subject.cards([0.0, 16.0, 32.0])

// `takes` runs from near to far, whichever way the shots are taken. The last three fields are for
// the camera of scenes.tests. A retake is a shot at the same focus as the one before it.
pub data Stack {
  session: Session,
  setup: Setup,
  takes: List<Take>,
  wall: Wall? = none,
  borders: Borders? = none,
  retake_percent: Int = 100,
}

// It's `behind` the farthest focus, and `size` times as large in the frame as the subject.
pub data Wall { behind: Behind, size: WallSize }
pub type Behind = Int where 0 <= it <= 200
pub type WallSize = Int where 1 <= it <= 8

// Aligning leaves each shot an empty border of up to `widest` pixels, in which it hides a shade.
pub data Borders { widest: Widest, hidden: u8 }
pub type Widest = Int where 1 <= it <= 40

pub fn Borders.around(self, shots: [Picture], seed: u32) -> List<Picture> {
  var rng = random.new(seed)
  shots.map(shot => scenes.bordered(shot, rng.below(@widest + 1), @hidden))
}

// A stack that's focused on just these columns.
pub fn Session.at(self, columns: [Int]) -> Stack {
  Stack { session: self, setup: :scenes, takes: columns.map(column => Take { focus: F64(column) }) }
}

// A stack of 2 to 5 shots at whole depths of the slope, which may have both gaps and retakes.
pub fn Session.at_a_few_depths(self) -> Stack {
  var rng = random.new(@seed)
  @at(List.filled_by(2 + rng.below(4), _ => 64 * rng.below(8)).sorted())
}

// A stack whose shots overlap from `start` to the far end of the subject.
pub fn Session.from(self, start: F64, setup: Setup = :scenes) -> Stack {
  Stack { session: self, setup, takes: @overlapping(setup, start, 1) }
}

// Returns a stack whose shots overlap except from `near` to `far`, and the slot of that gap.
pub fn Session.skipping(self, near: F64, far: F64, setup: Setup = :scenes) -> (Stack, Size) {
  before = @overlapping(setup, near, -1)
  (Stack { session: self, setup, takes: before + @overlapping(setup, far, 1) }, before.size)
}

// Skips `skip` columns of the slope, anywhere but in the margins at its near and far ends.
pub fn Session.skipping_columns(self, skip: Int, margins: (Int, Int) = (0, 0)) -> (Stack, Size) {
  near = margins.0 + random.new(@seed).below(scenes.slope.width - margins.0 - margins.1 - skip)
  @skipping(F64(near), F64(near + skip))
}

// Returns overlapping shots from `start` to an end of the subject. `direction` is 1 or -1.
fn Session.overlapping(self, setup: Setup, start: F64, direction: Int) -> List<Take> {
  // Some tests name the seed of a stack that once failed, so neither camera's seeding can change.
  var rng = random.new(Int(@seed) + if setup is :scenes { direction } else { max(direction, 0) })
  var takes = List<Take>(), focus = start
  loop {
    takes.push(Take { focus, gain: setup.draw_gain(edit rng) })
    if setup.reaches_end(focus, direction) { return takes.sorted_by(shot => shot.focus) }
    focus += F64(direction) * setup.draw_step(edit rng)
  }
}

fn Setup.draw_gain(self, edit rng: random.Rng) -> F64 {
  :waves(studio) = self else return 1.0
  1.0 + F64(studio.flash) / 100.0 * [-1.0, 1.0, 2.0 * rng.float() - 1.0][rng.below(3)]
}

// A shot of the slope in scenes.tests is sharp for 35 columns on each side of its focus.
fn Setup.draw_step(self, edit rng: random.Rng) -> F64 {
  match self {
    :scenes => F64(20 + rng.below(51))
    :waves(_) => 0.5 + 2.0 * rng.float()
  }
}

fn Setup.reaches_end(self, focus: F64, direction: Int) -> Bool {
  match self {
    :scenes =>
      scenes.blur_at(if direction > 0 { scenes.slope.width - 1 } else { 0 }, column_of(focus)) == 0
    :waves(_) => if direction > 0 { 32.0 - focus < 0.5 } else { focus < 0.5 }
  }
}

fn column_of(focus: F64) -> Int { focus.to_int() else panic("a focus is a number") }

pub fn Stack.columns(self) -> List<Int> { @takes.map(shot => column_of(shot.focus)) }

// They're in the order that they were taken in.
pub fn Stack.shots(self) -> List<Picture> {
  match @setup {
    :scenes => @shots_of_scenes()
    :waves(studio) => @shots_of_waves(studio)
  }
}

fn Stack.shots_of_scenes(self) -> List<Picture> {
  Session { noise, is_far_to_near, seed } = @session
  columns = @columns()
  order = if is_far_to_near { columns.reversed() } else { copy columns }
  var shots = scenes.shoot_columns(order, noise, 192, seed)
  if @wall is some(Wall { behind, size }) {
    scenes.add_wall(edit shots, order, noise, columns[columns.size - 1] + behind, 6 * size)
  }

  for k in 1..shots.size {
    if order[k] == order[k - 1] { shots[k] = scenes.dimmed(shots[k], @retake_percent) }
  }

  if @borders is some(borders) { borders.around(shots, seed) } else { shots }
}

fn Stack.shots_of_waves(self, studio: Studio) -> List<Picture> {
  camera = Camera {
    noise: F64(@session.noise),
    is_noise_lit: @session.seed % 2 == 0,
    backdrop: studio.backdrop.map(shade => F64(shade)),
    seed: @session.seed,
  }

  subject: Subject = if studio.is_slope { :slope } else { three_cards }
  shots = camera.shoot(subject, @takes)
  if @session.is_far_to_near { shots.reversed() } else { shots }
}
