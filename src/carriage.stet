// The carriage, with its log, clamps and blade. Heights are in cells above the bed.
import ./area { Area, frame, Quarters, Side }
import ./refusal { Refusal }
import ./scan { Scan }
import ./units { frame_size }

pub const lowest_clamp = 2  // The jaws need a centimeter to grip.

pub type ClampHeight = Int where lowest_clamp <= it <= frame_size
pub type BladeHeight = Int where 0 <= it <= frame_size

pub type Carriage {
  pub readonly log: Frozen<Scan>,
  // The part of the log that remains. Its lowest layer lies on the bed.
  pub readonly wood: Area,
  pub readonly up: Side = :top,
  // The height of the clamps' tips, or none while they're open.
  pub readonly clamp: ClampHeight? = none,
  // The height of the blade's underside, which is the thickness that a pass leaves on the bed.
  pub readonly blade: BladeHeight = frame_size,
}

pub fn Carriage.new() -> Carriage { Carriage.holding(Scan()) }

fn Carriage.holding(take log: Scan) -> Carriage {
  wood = log.bounds(frame)
  Carriage { log: Frozen.of(log), wood }
}

pub fn Carriage.height(self) -> Int { @wood.height(@up) }
pub fn Carriage.width(self) -> Int { @wood.width(@up) }
pub fn Carriage.is_empty(self) -> Bool { @height() == 0 }

pub fn Carriage.load(edit self, log: Scan) {
  claim succeeds == (old @is_empty() and log.length() > 0)
  claim if succeeds { @log.sections == log.sections } else { self == old self }

  if not @is_empty() { fail Refusal.loaded }
  if log.length() == 0 { fail Refusal.not_scanned }
  self = Carriage.holding(log)
}

pub fn Carriage.close_clamps(edit self, height: ClampHeight) {
  claim if fails { self == old self }

  if @is_empty() { fail Refusal.empty }
  @clamp = height
}

pub fn Carriage.open_clamps(edit self) { @clamp = none }

pub fn Carriage.turn(edit self, quarters: Quarters) {
  claim succeeds == (not old @is_empty() and old @clamp is none)
  claim if fails { self == old self }

  @check_movable()
  @up = @up.turned(quarters)
}

pub fn Carriage.set_blade(edit self, height: BladeHeight) { @blade = height }

fn Carriage.check_movable(self) {
  if @is_empty() { fail Refusal.empty }
  if @clamp is not none { fail Refusal.clamped }
}
