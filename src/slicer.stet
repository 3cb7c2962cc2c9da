// Searches for a way to saw straight through the wood, trimming every slice for some orders.
//
// It works down from the top, and keeps a few promising stacks of slices for each height. The
// planner tries the pattern on a copy of the mill, so a slip here can't make a plan wrong.
import ./area { Area, Side }
import ./carriage { Carriage, lowest_blade }
import ./cut { Cut }
import ./grain { Grain, Slice }
import ./mill { Mill, Step }
import ./orders { Order }
import ./score { Score }
import ./survey { Places }
import ./trimmer

// A slice with its underside `level` cells above the bed. It's trimmed for every order, and the one
// at position `first` goes first.
data Layer { level: Int, thickness: Int, first: Int }

// Some slices from the top down, and the boards that they give to each order.
data Stack {
  up: Side,
  layers: List<Layer> = [],
  boards: List<Int>,
  cells: Int = 0,
  passes: Int = 0,
  height: Int,  // Of the wood that's left on the bed.
}

// A thickness that suits the first order in the sequence, whether flat or on edge.
data Recipe { thickness: Int, sequence: List<Int> }

type StackSearch {
  orders: [Order],
  wood: Area,
  grain: Grain,
  solid: Places,
  recipes: List<Recipe>,  // The thinnest is first.
  favorites: List<Int>,
}

// Every piece is trimmed for all of these orders. So none of them can lose a board to an order that
// isn't on the list, and they get the same boards whatever else is on order.
pub fn pattern_for(carriage: Carriage, orders: [Order]) -> List<Step> {
  claim every step in result { step.trims_for_just(orders) }

  stack = best_stack(carriage, orders)

  // The orders make no difference to where the blade goes, so this mill does without them.
  var mill = Mill { carriage }, steps = List<Step>()
  for layer in stack.layers {
    if mill.carriage.is_empty() { panic("only the last slice is lifted off the bed") }
    cut = Cut { up: stack.up, level: layer.level, thickness: layer.thickness }
    ids = ids_for(orders, layer)
    steps.append(cut.make(edit mill).map(step => step.trimming(ids)))
  }

  steps
}

fn best_stack(carriage: Carriage, orders: [Order]) -> Stack {
  search = StackSearch(carriage, orders)
  stacks = Side.all.map(up => search.saw_through(up))
  stacks.max_by(stack => search.estimate(stack, if stack.up == carriage.up { 0 } else { 1 }))
    else panic("the wood has four sides")
}

// The numbers of the orders, in the sequence that a layer is trimmed for them.
fn ids_for(orders: [Order], layer: Layer) -> List<Int> {
  require 0 <= layer.first < orders.size
  claim not result.is_empty()
  claim every id in result {
    any order in orders { order.id == id }
  }

  claim every order in orders { result.has(order.id) }

  sequence(orders, layer.first, layer.thickness).map(at => orders[at].id)
}

// The positions of all the orders: `first`, and then those that waste the least of this thickness.
fn sequence(orders: [Order], first: Int, thickness: Int) -> List<Int> {
  claim every at in 0..orders.size { result.has(at) }

  List.filled_by(orders.size, at => at).sorted_by(at => {
    size = orders[at].size
    board = size.trimmed_from(thickness) else return (true, 0.0, 0)
    (at != first, -F64(size.thickness * size.width) / F64(board.width + 1), -size.cells())
  })
}

fn StackSearch.new(carriage: Carriage, orders: [Order]) -> StackSearch {
  var recipes = List<Recipe>(), favorites = List<Int>()
  for at, order in orders {
    favorites.push(at)
    for thickness in Set.of([order.size.thickness, order.size.width]) {
      recipes.push(Recipe { thickness, sequence: sequence(orders, at, thickness) })
    }
  }

  recipes.sort_by(recipe => recipe.thickness)

  // Small boards can get ahead in a stack and leave no room for a large one, so each of the largest
  // orders keeps the stack that does most for it. The work for each stack grows with the square of
  // the orders, so a long list has fewer of these favorites.
  favorites.sort_by(at => -orders[at].size.cells())
  favorites.truncate(25 / max(orders.size, 1))

  solid = survey.solid_places(carriage.log)
  StackSearch { orders, wood: carriage.wood, grain: Grain(carriage.log), solid, recipes, favorites }
}

// A stack's score by the grain's quick counts. Its effort is in passes, and turning the wood is
// about as much work as one.
fn StackSearch.estimate(self, stack: Stack, turns: Int = 0) -> Score {
  rest = @wood.layers(stack.up, 0, stack.height)
  Score(stack.cells, @solid.count_in(rest), effort: stack.passes + turns)
}

fn StackSearch.saw_through(self, up: Side) -> Stack {
  layers = @grain.layers(@wood, up)
  var best = Stack { up, boards: List.filled(@orders.size, 0), height: layers.size }

  // For each height, the stacks that leave at least that much wood.
  var kept = List.filled(layers.size + 1, List.filled(@favorites.size + 1, best))
  for top in reverse 1..=layers.size {
    if top < lowest_blade and top < layers.size { break }
    var stacks = List<Stack>()
    for stack in kept[top] {
      if not stacks.any(it => it.boards == stack.boards) { stacks.push(stack) }
    }

    for stack in stacks { @keep(edit kept[top - 1], stack, top - 1) }

    var slice = copy layers[top - 1], level = top - 1
    for recipe in @recipes {
      if recipe.thickness > top { break }

      // What the blade can't get under is lifted off the bed, and can't be sawn any thinner.
      is_last = top - recipe.thickness <= lowest_blade
      thickness = if is_last {
        max(recipe.thickness, min(top, lowest_blade))
      } else {
        recipe.thickness
      }

      while level > top - thickness {
        level -= 1
        slice.thicken(layers[level])
      }

      layer = Layer { level, thickness, first: recipe.sequence[0] }
      for stack in stacks {
        next = @with_slice(stack, slice, layer, recipe.sequence) else continue
        @keep(edit kept[next.height], next, next.height)
        if @estimate(next) > @estimate(best) { best = next }
      }
    }
  }

  best
}

// The stack with one more slice, unless that has no board for the order that it's meant for.
fn StackSearch.with_slice(
  self,
  stack: Stack,
  slice: Slice,
  layer: Layer,
  sequence: [Int],
) -> Stack? {
  if stack.boards[layer.first] == @orders[layer.first].missing() { return none }

  // The last slice is turned over if there's wood under it to saw off.
  var rest = copy slice
  if 0 < layer.level <= lowest_blade { rest.turn_over() }

  var boards = stack.boards, cells = stack.cells, room = trimmer.max_boards
  for at in sequence {
    order = @orders[at]
    size = order.size.trimmed_from(layer.thickness) else continue
    taken = rest.trim(size, min(order.missing() - boards[at], room))
    if at == layer.first and taken == 0 { return none }
    boards[at] += taken
    cells += taken * order.size.cells()
    room -= taken
    if room == 0 { break }
  }

  Stack {
    up: stack.up,
    layers: stack.layers + [layer],
    boards,
    cells,
    passes: stack.passes_down_to(layer.level + layer.thickness) + 1,
    height: if layer.level > lowest_blade { layer.level - 1 } else { 0 },
  }
}

fn Stack.passes_down_to(self, height: Int) -> Int { @passes + Int(@height > height) }

// Keeps the stack with the most boards for each favorite, and then the one with the most cells.
fn StackSearch.keep(self, edit kept: List<Stack>, stack: Stack, height: Int) {
  for at, edit rival in kept {
    lead = if @favorites.get(at) is some(order) {
      stack.boards[order] - rival.boards[order]
    } else {
      0
    }

    saved = rival.passes_down_to(height) - stack.passes_down_to(height)
    if (lead, stack.cells - rival.cells, saved) > (0, 0, 0) { rival = stack }
  }
}
