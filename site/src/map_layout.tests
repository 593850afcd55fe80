// Each choice is a kind, and how many steps back toward the supply its feeder is.
fn links_from(choices: [(Kind, u8)]) -> List<Link> {
  var links = List<Link>(), route = List<JobId>()
  for id, (kind, steps_back) in choices {
    if steps_back % 3 == 0 { route.truncate(max(0, route.size - Int(steps_back) % 4)) }
    links.push(Link { id, kind, feeder: route.last() })
    if kind != :home { route.push(id) }
  }

  links
}

data Area { left: Int, top: Int, right: Int, bottom: Int }

fn Area.overlaps(self, other: Area) -> Bool {
  @left < other.right and other.left < @right and @top < other.bottom and other.top < @bottom
}

// A house and its name, or else a wire and what stands on it.
fn area_of(kind: Kind, spot: Spot) -> Area {
  Point { x, y } = spot.end
  if kind is :home {
    return Area { left: x - 29, top: y, right: x + 29, bottom: y + 66 }
  }

  Area { left: spot.start.x + 1, top: y - 46, right: x - 1, bottom: y + 6 }
}

test "nothing overlaps, leaves the sheet, or has a wire through it" (choices: List<(Kind, u8)>) {
  links = links_from(choices[..min(choices.size, 50)])
  sheet = lay_out(links)
  areas = List.filled_by(links.size, i => area_of(links[i].kind, sheet.spots[i]))
  for i, spot in sheet.spots {
    expect spot.start
      == if links[i].feeder is some(feeder) { sheet.spots[feeder].end } else { supply }
    expect areas[i].right <= sheet.width and areas[i].bottom <= sheet.height
    drop = Area { left: spot.start.x, top: spot.start.y, right: spot.start.x, bottom: spot.end.y }
    for j, other in areas {
      expect not drop.overlaps(other) and (i == j or not areas[i].overlaps(other))
    }
  }
}
