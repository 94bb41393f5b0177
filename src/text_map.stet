// Draws the chosen plan's forecast in characters, with north at the top.
import unicode
import vectors { vec2 }
import ./briefing { Briefing }
import ./grid { Bounds, Column, column_width_m, nearest_on_path }
import ./overlay { Mark, Overlay }
import ./survey { Canal }

const max_characters = 70
const max_rows = 40
const characters_per_label = 10

// A character is about twice as tall as it's wide, so its tile is `scale` columns by twice that.
type Tiling { bounds: Bounds, scale: Int }

fn Tiling.tile_of(self, column: Column) -> Column {
  Column { x: (column.x - @bounds.west) / @scale, y: (column.y - @bounds.south) / (2 * @scale) }
}

fn Tiling.southwest_of(self, tile: Column) -> Column {
  Column { x: @bounds.west + tile.x * @scale, y: @bounds.south + tile.y * 2 * @scale }
}

fn Tiling.is_crossed(self, tile: Column, canal: Canal) -> Bool {
  half = vec2(F64(@scale * column_width_m) / 2.0, F64(@scale * column_width_m))
  half_column = F64(column_width_m) / 2.0
  middle = @southwest_of(tile).position() + half - vec2(half_column, half_column)
  offset = nearest_on_path(canal.path, middle) - middle
  (offset.x.abs() <= half.x and offset.y.abs() <= half.y)
    or offset.length() <= F64(canal.width_m) / 2.0
}

pub fn draw(briefing: Briefing) -> Text {
  overlay = Overlay.new(briefing.survey, briefing.chosen())
  bounds = Bounds.around(overlay.marks.keys(), margin: 5)
  scale = max(bounds.width().ceil_div(max_characters), bounds.height().ceil_div(2 * max_rows))
  tiling = Tiling { bounds, scale }
  tiles = overlay.coarsen(column => tiling.tile_of(column))
  last = tiling.tile_of(Column { x: bounds.east, y: bounds.north })

  var rows = List<List<Text>>()
  for y in reverse 0..last.y + 1 {
    var row = ""
    for x in 0..=last.x {
      tile = Column { x, y }
      has_canal = briefing.survey.canals.any(canal => tiling.is_crossed(tile, canal))
      row.push_char(
        tiles.marks.get(tile)?.symbol else if has_canal { Mark.canal.symbol } else { ' ' }
      )
    }

    rows.push(["{tiling.southwest_of(Column { x: 0, y }).north_m()}", "|{row}|"])
  }

  var labels = " "
  for x in 0..=last.x by characters_per_label {
    labels.add("^{tiling.southwest_of(Column { x, y: 0 }).east_m()}".pad_end(characters_per_label))
  }

  rows.push(["", labels.trim_end()])
  "MAP TO DAY {briefing.request.days}, in meters east and north\n"
    + unicode.format_table(rows, [:right])
    + legend()
}

fn legend() -> Text {
  entries = Mark.all.map(mark => "{mark.symbol} {mark.meaning}")
  unicode.format_table(entries.chunks(3).map(row => copy row), [])
}
