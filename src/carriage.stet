// The carriage, with its log, clamps and blade. Heights are in cells above the bed.
import ./area { Area, frame, nowhere, Quarters, Side }
import ./books { Books }
import ./orders { Order }
import ./piece { Piece }
import ./refusal { Refusal }
import ./scan { Scan }
import ./trimmer
import ./units { frame_size }

pub const lowest_clamp = 2  // The jaws need a centimeter to grip.
pub const lowest_blade = lowest_clamp + 1

pub type ClampHeight = Int where lowest_clamp <= it <= frame_size
pub type BladeHeight = Int where 0 <= it <= frame_size

pub type Carriage {
  pub readonly log: Frozen<Scan>,
  // The part of the log that remains. Its lowest layer lies on the bed.
  pub readonly wood: Area,
  pub readonly up: Side = :top,
  // The height of the clamps' tips, or none while they're open.
  pub readonly clamp: ClampHeight? = none,
  // The height of the blade's underside, which is the thickness that a pass leaves on the bed.
  pub readonly blade: BladeHeight = frame_size,
  pub readonly books: Books = Books(),
}
  // **No wood is made or lost.**
  claim @books.board_cells + @books.sawdust + @books.offcuts + @log.cells_in(@wood)
    == @log.cells_in(frame)
  claim @books.sawdust >= 0 and @books.offcuts >= 0
  // However it's turned, the wood lies on the bed, so heights in the wood are heights above the
  // bed.
  claim every up: Side { @log.rests_on_bed(@wood, up) }
  // **Every board is really there, and no wood is handed out twice.**
  claim every board in @books.board_history {
    board.is_sound(@log) and board.area.is_apart_from(@wood)
  }
  claim every i in 0..@books.board_history.size, j in 0..i {
    @books.board_history[i].is_apart_from(@books.board_history[j])
  }

// Where the cells of the last log that was loaded are now.
pub data Tally { log: Int, board_cells: Int, sawdust: Int, offcuts: Int, remaining: Int }

pub data Pass { kerf: Area, sawdust: Int, piece: Piece }

pub fn Carriage.new() -> Carriage { Carriage.holding(Scan()) }

fn Carriage.holding(take log: Scan) -> Carriage {
  wood = log.bounds(frame)
  Carriage { log: Frozen.of(log), wood }
}

pub fn Carriage.height(self) -> Int { @wood.height(@up) }
pub fn Carriage.width(self) -> Int { @wood.width(@up) }
pub fn Carriage.is_empty(self) -> Bool { @height() == 0 }
pub fn Carriage.remaining(self) -> Int { @log.cells_in(@wood) }

pub fn Carriage.tally(self) -> Tally {
  claim result.board_cells + result.sawdust + result.offcuts + result.remaining == result.log
  claim result.log == @log.sections.sum(section => section.cells())
  claim result.board_cells == @books.board_history.sum(board => board.size.cells())
  claim result.sawdust == @books.sawdust and result.offcuts == @books.offcuts
  claim result.sawdust >= 0 and result.offcuts >= 0 and result.remaining >= 0
  claim (result.remaining == 0) == @is_empty()

  proof scan.only_air_counts_zero(@log, @wood)
  Tally {
    log: @log.cells(),
    board_cells: @books.board_cells,
    sawdust: @books.sawdust,
    offcuts: @books.offcuts,
    remaining: @remaining(),
  }
}

pub fn Carriage.load(edit self, log: Scan) {
  claim succeeds == (old @is_empty() and log.length() > 0)
  claim if succeeds { @has_loaded(log, old self) } else { self == old self }

  if not @is_empty() { fail Refusal.loaded }
  if log.length() == 0 { fail Refusal.not_scanned }
  self = Carriage.holding(log)
}

pub fn Carriage.close_clamps(edit self, height: ClampHeight) {
  claim succeeds == not old @is_empty()
  claim if succeeds { @clamp == height } else { self == old self }

  if @is_empty() { fail Refusal.empty }
  @clamp = height
}

pub fn Carriage.open_clamps(edit self) { @clamp = none }

pub fn Carriage.turn(edit self, quarters: Quarters) {
  claim succeeds == (not old @is_empty() and old @clamp is none)
  claim if fails { self == old self }

  @check_movable()
  @up = @up.turned(quarters)
}

pub fn Carriage.set_blade(edit self, height: BladeHeight) { @blade = height }

// Runs the blade along the log. It turns one layer into sawdust, and all that's above comes off
// and is trimmed for the named orders.
pub fn Carriage.saw(edit self, named: [Order] = []) -> Pass {
  // **The blade clears the clamps and the bed,** and no pass that would clear them is refused.
  claim succeeds == (not old @is_empty() and old @clamp is some(tips) and old @blade > tips)
  claim if fails { self == old self }

  // What's reported is what the blade did, and is what the tally gains.
  claim if succeeds {
    @has_sawn(old self, result) and @gained(old self, result.piece, result.sawdust)
  }

  claim if succeeds { trimmer.is_trimmed_for(result.piece, @log, @up, named) }

  // The wood that's in the clamps doesn't shift.
  claim if succeeds {
    not @is_empty()
      and every x: Int, y: Int { @wood.level(@up, x, y) == (old @wood).level(@up, x, y) }
  }

  // Nothing is cut from the layer on the bed, or from the wood that the clamps are holding.
  claim if succeeds {
    every x: Int, y: Int {
      if result.kerf.has(x, y) or result.piece.area.has(x, y) {
        level = (old @wood).level(old @up, x, y)
        level > 0 and old @clamp is some(tips) and level > tips
      }
    }
  }

  if @is_empty() { fail Refusal.empty }
  tips = @clamp else fail Refusal.unclamped
  if @blade == 0 { fail Refusal.hits_bed }
  if @blade <= tips { fail Refusal.hits_clamp }

  // A blade that's above the wood runs through the air.
  height = @height()
  kerf_bottom = min(@blade, height)
  kerf_top = min(@blade + 1, height)
  proof scan.layers_add_up(@log, @wood, @up, 0, kerf_bottom, height)
  proof scan.layers_add_up(@log, @wood, @up, kerf_bottom, kerf_top, height)

  kerf = @wood.layers(@up, kerf_bottom, kerf_top)
  sawdust = @log.cells_in(kerf)
  proof scan.sections_add_up(@log, kerf)
  piece = trimmer.trim(@log, @log.bounds(@wood.layers(@up, kerf_top, height)), @up, named)
  @wood = @log.bounds(@wood.layers(@up, 0, kerf_bottom))
  @books.enter(piece, sawdust)
  Pass { kerf, sawdust, piece }
}

// Lifts off all the wood that remains, and trims it for the named orders.
pub fn Carriage.unload(edit self, named: [Order] = []) -> Piece {
  claim succeeds == (not old @is_empty() and old @clamp is none)
  claim if succeeds { @has_unloaded(old self, result) } else { self == old self }
  claim if succeeds { @gained(old self, result, 0) }
  claim if succeeds { trimmer.is_trimmed_for(result, @log, @up, named) }

  @check_movable()
  piece = trimmer.trim(@log, @wood, @up, named)
  @wood = nowhere
  @books.enter(piece, pass_sawdust: 0)
  piece
}

// The whole log is on a carriage that was empty.
pub spec fn Carriage.has_loaded(self, log: Scan, before: Carriage) -> Bool {
  before.is_empty() and @log.sections == log.sections and @log.has_all_wood_in(frame, @wood)
}

// The kerf is the layer that was level with the blade, and its wood in each section is the sawdust.
// Just the wood that was under it stays, and just the wood that was above it comes off. That piece
// has no layer of air on any side, which would rule out a board of its whole thickness.
pub spec fn Carriage.has_sawn(self, before: Carriage, pass: Pass) -> Bool {
  height = before.height()
  under = before.wood.layers(before.up, 0, min(before.blade, height))
  above = before.wood.layers(before.up, min(before.blade + 1, height), height)
  is_at_blade = every x: Int, y: Int {
    pass.kerf.has(x, y)
      == (before.wood.has(x, y) and before.wood.level(before.up, x, y) == before.blade)
  }

  is_at_blade
    and pass.sawdust == @log.cells_in(pass.kerf)
    and pass.sawdust == @log.sections.sum(section => section.cells_in(pass.kerf))
    and @log.has_all_wood_in(under, @wood)
    and @log.has_all_wood_in(above, pass.piece.area)
    and pass.piece.has_widest_board(@log, before.up)
    and every up: Side { @log.rests_on_bed(pass.piece.area, up) }
}

// All the wood came off as this piece.
pub spec fn Carriage.has_unloaded(self, before: Carriage, piece: Piece) -> Bool {
  @is_empty() and piece.area == before.wood and piece.has_widest_board(@log, before.up)
}

// No wood has been cut or taken away.
pub spec fn Carriage.has_same_wood(self, before: Carriage) -> Bool {
  @log == before.log and @wood == before.wood and @books == before.books
}

// The log's tally has grown by just this piece and this much sawdust.
pub spec fn Carriage.gained(self, before: Carriage, piece: Piece, sawdust: Int) -> Bool {
  @log == before.log and @books.has_entered(piece, sawdust, before.books)
}

fn Carriage.check_movable(self) {
  if @is_empty() { fail Refusal.empty }
  if @clamp is not none { fail Refusal.clamped }
}
