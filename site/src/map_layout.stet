// Where each job goes in the drawing. Lines run left to right from the supply. A job's first line
// carries on along its lane, each other one drops to a new lane, and its houses hang below it.
import ../../share/plans { JobId, Kind }

const houses_per_row = 3
const house_width = 60
const house_height = 72
const lane_gap = 78

pub data Link { id: JobId, kind: Kind, feeder: JobId? }
pub data Point { x: Int, y: Int }

// A job's wire goes down from `start`, and then across to `end`.
pub data Spot { start: Point, end: Point }

pub const supply = Point { x: 48, y: 70 }

// `spots` has one for each link, in the same order.
pub data Sheet { spots: List<Spot>, width: Int, height: Int }

// Each link has to be followed by all that it feeds. A new lane is then below everything so far,
// and the wire down to it passes to the left of the lanes between.
pub fn lay_out(links: [Link]) -> Sheet {
  var house_counts = Map<JobId?, Int>()
  for link in links {
    if link.kind is :home { house_counts.get_or_insert(link.feeder, 0) += 1 }
  }

  var junctions = Map<JobId?, Junction>(), spots = List<Spot>()
  source = Junction { at: supply, house_count: house_counts.get(none) else 0 }
  var bottom = source.bottom()
  junctions[none] = source
  for link in links {
    edit feeder = junctions.get(link.feeder) else panic("a feeder comes first")
    start = copy feeder.at
    end = if link.kind is :home { feeder.hang_house() } else { feeder.run_line(link.kind, bottom) }
    spots.push(Spot { start, end })
    if link.kind is :home { continue }

    junction = Junction {
      at: end,
      house_count: house_counts.get(link.id) else 0,
      is_span: link.kind is :span,
    }

    bottom = max(bottom, junction.bottom())
    junctions[link.id] = junction
  }

  right = spots.map(spot => spot.end.x).max() else supply.x
  Sheet { spots, width: right + 70, height: bottom + 40 }
}

// The far end of a pole or a span, or the supply, where other jobs begin.
type Junction {
  at: Point,
  house_count: Int,
  is_span: Bool = false,
  houses_hung: Int = 0,
  has_line: Bool = false,
}

fn Junction.bottom(self) -> Int { @at.y + @house_count.ceil_div(houses_per_row) * house_height }

fn Junction.hang_house(edit self) -> Point {
  (row, column) = (@houses_hung / houses_per_row, @houses_hung % houses_per_row)
  @houses_hung += 1
  Point { x: @at.x + 38 + column * house_width, y: @at.y + 20 + row * house_height }
}

fn Junction.run_line(edit self, kind: Kind, bottom: Int) -> Point {
  room_for_name = 130
  if @has_line {
    return Point { x: @at.x + room_for_name, y: bottom + lane_gap }
  }

  @has_line = true
  least = if @is_span and kind is :pole { 26 } else { room_for_name }
  room_for_houses = min(@house_count, houses_per_row) * house_width + 16
  Point { x: @at.x + max(least, room_for_houses), y: @at.y }
}
