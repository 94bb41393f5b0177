// Finds room on a map for the numbers of its pins. Everything is in pixels from its top left.

// The room that something takes up, around its middle.
pub data Area { x: F64, y: F64, width: F64, height: F64 }

fn Area.overlaps(self, other: Area) -> Bool {
  (@x - other.x).abs() < (@width + other.width) / 2.0
    and (@y - other.y).abs() < (@height + other.height) / 2.0
}

fn Area.holds(self, other: Area) -> Bool {
  (@x - other.x).abs() <= (@width - other.width) / 2.0
    and (@y - other.y).abs() <= (@height - other.height) / 2.0
}

fn Area.leader_from(self, pin: Pin) -> Leader {
  Leader {
    x1: pin.x,
    y1: pin.y,
    x2: pin.x.clamp(@x - @width / 2.0, @x + @width / 2.0),
    y2: pin.y.clamp(@y - @height / 2.0, @y + @height / 2.0),
  }
}

pub data Pin { x: F64, y: F64, numbers: List<Int> }

pub data Caption { numbers: List<Int>, area: Area, leader: Leader? = none }

// A line from a pin to the edge of a caption that isn't beside it.
pub data Leader { x1: F64, y1: F64, x2: F64, y2: F64 }

pub fn Caption.text(self) -> Text { text_of(@numbers) }

const pin_size = 10.0
const char_width = 7.0
const row_height = 12.0
const beside_gap = 13.0

// Keeps a caption's outline off the map's top and bottom edges.
const edge_gap = 2.0

// A slot holds one number of up to four digits.
const slot_width = 5.0 * char_width

fn text_of(numbers: [Int]) -> Text { numbers.map(number => "{number}").join(",") }
fn width_of(numbers: [Int]) -> F64 { char_width * F64(text_of(numbers).size + 1) }

// A pin's numbers go just below or above it if there's room, and otherwise each takes the nearest
// free slot. If there are more numbers than the map has slots, the highest are left off.
pub fn arrange(pins: [Pin], names: [Area], width: F64, height: F64) -> List<Caption> {
  map = Area { x: width / 2.0, y: height / 2.0, width, height: height - 2.0 * edge_gap }
  slots = slots_in(map)
  if pins.sum(pin => pin.numbers.size) > slots.size { return in_slots(pins, slots) }

  var taken = pins.map(pin => Area { x: pin.x, y: pin.y, width: pin_size, height: pin_size })
  taken.extend(names)
  var captions = List<Caption>(), crowded_out = List<Pin>()
  for pin in pins {
    sides = [beside_gap, -beside_gap].map(gap => Area {
      x: pin.x,
      y: pin.y + gap,
      width: width_of(pin.numbers),
      height: row_height,
    })

    if sides.first_where(side => map.holds(side) and is_clear(side, taken)) is some(area) {
      captions.push(Caption { numbers: pin.numbers, area })
      taken.push(area)
    } else {
      crowded_out.push(pin)
    }
  }

  // Rather than lose a number, use every slot, even over a pin or a name.
  free = slots.filter(slot => is_clear(slot, taken))
  if crowded_out.sum(pin => pin.numbers.size) > free.size { return in_slots(pins, slots) }
  captions + in_slots(crowded_out, free)
}

fn is_clear(area: Area, taken: [Area]) -> Bool { not taken.any(other => area.overlaps(other)) }

fn slots_in(map: Area) -> List<Area> {
  var slots = List<Area>()
  for y in middles(map.y, map.height, row_height) {
    for x in middles(map.x, map.width, slot_width) {
      slots.push(Area { x, y, width: slot_width, height: row_height })
    }
  }

  slots
}

// The middles of as many steps as fit along one side of the map.
fn middles(middle: F64, side: F64, step: F64) -> List<F64> {
  count = (side / step).floor().to_int() else panic("a map has a size")
  List.filled_by(count, i => middle + step * (F64(i) - F64(count - 1) / 2.0))
}

// The lowest number chooses first.
fn in_slots(pins: [Pin], take free: List<Area>) -> List<Caption> {
  var numbers = List<(Int, Size)>()
  for i, pin in pins { numbers.append(pin.numbers.map(number => (number, i))) }

  var captions = List<Caption>()
  for (number, i) in numbers.sorted() {
    pin = pins[i]
    nearest =
      free.find_min_by(slot => (slot.x - pin.x).powi(2) + (slot.y - pin.y).powi(2)) else break
    slot = free.remove(nearest)
    digits = Area { ..slot, width: width_of([number]) - char_width }
    captions.push(Caption { numbers: [number], area: slot, leader: digits.leader_from(pin) })
  }

  captions
}
