import ./orders { Order }
import ./section { Offset }
import ./trimmer

type Girth = Int where 6 <= it <= 24
type Bend = Int where 0 <= it <= 3
type Small = Int where 1 <= it <= 6
type Count = Int where 1 <= it <= 150
type Stretch = Int where 1 <= it <= 16

// Some sections that are all alike.
data Part { width: Girth, height: Girth, bend: (Bend, Bend), length: Stretch }

test "a slice gives the boards that the trimmer would" (
  parts: [Part; 4],
  up: Side,
  place: (Small, Small),
  wanted: [(Count, Small, Small, Stretch); 3],
) {
  var log = Scan(), orders = List<Order>()
  for part in parts {
    shape = section.oval(part.width, part.height, Offset { x: part.bend.0, y: part.bend.1 })
    log.extend(List.filled(part.length, shape))
  }

  for (count, thickness, width, length) in wanted {
    size = Dimensions { thickness, width, length }
    orders.push(Order { id: orders.size + 1, size, wanted: count })
  }

  wood = log.bounds(area.frame)
  (level, top) = (place.0 - 1, min(place.0 - 1 + place.1, wood.height(up)))
  piece = trimmer.trim(log, wood.layers(up, level, top), up, orders)

  layers = Grain(log).layers(wood, up)
  var slice = copy layers[level], room = 200
  for layer in layers[level..top] { slice.thicken(layer) }
  for order in orders {
    size = order.size.trimmed_from(top - level) else continue
    boards = slice.trim(size, min(order.wanted, room))
    room -= boards
    expect boards == piece.trimmed.count(it => it.order == order.id)
  }
}

test "the longest log's last section counts" {
  (length, boards) = each((64, 1), (33, 1), (32, 2), (1, 64))
  var log = Scan()
  log.extend(section.taper(1, 1, 64))
  var slice = copy Grain(log).layers(log.bounds(area.frame), :top)[0]
  expect slice.trim(Dimensions { thickness: 1, width: 1, length }, 200) == boards
}
