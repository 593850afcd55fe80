// The drawing of the village at night, in which a home that's ready is lit.
import unicode
import extra/zoomable { Zoom, Zoomable }
import ../../share/plans { JobId }
import ../../share/status { Status }
import ../../src/board { Marked }
import ../../src/jobs { JobRow }
import ../../src/progress { Progress }
import ./map_layout { Link, Spot, supply }

// A small village is drawn on a sheet this wide, so that it isn't blown up to fill the screen.
const least_width = 500

// If it's given an order, it marks that in place of the path.
pub view NetworkMap(rows: List<JobRow>, marked: Marked?, order: Progress?) {
  live marked_ids = Set.of(match (order, marked) {
    (some(it), _) => it.jobs + it.homes
    (none, some(it)) => (it.jobs + it.homes).map(row => row.id)
    (none, none) => List<JobId>()
  })

  live sheet =
    map_layout.lay_out(rows.map(row => Link { id: row.id, kind: row.kind, feeder: row.feeder }))
  live width = max(@sheet.width, least_width)
  live height = @sheet.height
  live connected = Set.of(rows.filter(row => row.status is :connected).map(row => row.id))
  var zoom = Zoom()

  // Names can be read at this scale, even on a phone.
  live close_scale = max(2.0, F64(max(@width, @height)) / 420.0)

  fn zoom_to(id: JobId) {
    end = @sheet.spots[rows.find_where(row => row.id == id) else return].end
    @zoom = Zoom(scale: @close_scale, x: F64(end.x) / F64(@width), y: F64(end.y) / F64(@height))
  }

  <div class="map dark">
    <div class="row map-bar">
      <h2>"The village's lines"</h2>
      if order is none and marked is some(it) {
        <button class="small ghost end" on.click={zoom_to(it.path.end)}>"Zoom to the path"</button>
      }
    </div>
    <div class="frame">
      <Zoomable
        label="The village's lines"
        zoom={edit @zoom}
        most={@close_scale * 2.0}
        fills={true}
      >
        <svg class="sheet" viewBox="0 0 {@width} {@height}">
          for i, row in rows {
            spot = @sheet.spots[i]
            is_fed = if row.feeder is some(feeder) { @connected.has(feeder) } else { true }

            // Several jobs share this wire, so it shows their feeder's state and not their own.
            reach = if row.kind is :home { spot.end.x } else { spot.start.x }
            <path
              class="tap"
              class.fed={is_fed}
              d="M{spot.start.x} {spot.start.y} V{spot.end.y} H{reach}"
            />
          }
          for i, row in rows {
            <DrawnJob row={row} spot={@sheet.spots[i]} is_marked={@marked_ids.has(row.id)}/>
          }
          <g class="supply" transform="translate({supply.x} {supply.y})">
            <circle r="17"/>
            <path d="M2 -11 L-7 2 H-1 L-2 11 L7 -2 H1 Z"/>
            <text y="-26">"Supply"</text>
          </g>
        </svg>
      </Zoomable>
    </div>
    <Legend mark={if order is none { "Marked path" } else { "Work order" }}/>
    <p class="caution">"This shows inspections, not voltage. Test any line before you touch it."</p>
  </div>
}

view DrawnJob(row: JobRow, spot: Spot, is_marked: Bool) {
  // A view that began with the link would make an HTML one, which a drawing doesn't show.
  <g class.marked={is_marked}>
    <a
      href="/jobs/{row.id}"
      class="job is-{row.status.name}"
      aria-label="{row.name}: {row.status.label}"
    >
      if row.kind != :home {
        <path class="reach" d="M{spot.start.x + 12} {spot.end.y} H{spot.end.x}"/>
        <path class="wire" d="M{spot.start.x} {spot.end.y} H{spot.end.x}"/>
      }
      <g transform="translate({spot.end.x} {spot.end.y})">
        match row.kind {
          :span => <text x={(spot.start.x - spot.end.x) / 2} y="-16">
            {shortened(row.name, 18)}
          </text>
          :pole => {
            <path class="reach" d="M0 0 V-26"/>
            <path class="pole" d="M0 0 V-27 M-9 -22 H9 M-6 -15 H6"/>
            <circle class="joint" r="5"/>
            <text class="pole-name" y="-34">{shortened(row.name, 18)}</text>
          }
          :home => {
            (first, rest) = row.name.trim().cut(' ')
            <circle class="yard" cy="23" r="20"/>
            <path class="drop" d="M0 0 V9"/>
            <House status={row.status}/>
            <text y="53">{shortened(first, 9)}</text>
            <text y="65">{shortened(rest else "", 9)}</text>
          }
        }
      </g>
    </a>
  </g>
}

// A cut-off home has a cross on it, so that color isn't the only sign.
view House(status: Status) {
  <path class="walls" d="M0 9 L16 21 H12 V35 H-12 V21 H-16 Z"/>
  <rect class="door" x="-3.5" y="24" width="7" height="11"/>
  if status is :cut_off {
    <circle class="cut-mark" cx="13" cy="12" r="7"/>
    <path class="cut-cross" d="M10 9 l6 6 m0 -6 l-6 6"/>
  }
}

view Legend(mark: Str) {
  <ul class="legend" aria-label="Key to the drawing">
    for status in Status.all.reversed() {
      <li class="is-{status.name}">
        <svg viewBox="-22 2 44 36" aria-hidden="true">
          if status is :ready | :cut_off {
            <House status={status}/>
          } else {
            <path class="wire" d="M-20 22 H20"/>
          }
        </svg>
        if status is :cut_off { "Wired, but cut off" } else { "{status.label}" }
      </li>
    }
    <li class="marked">
      <svg viewBox="-22 2 44 36" aria-hidden="true"><path class="reach" d="M-10 22 H10"/></svg>
      {mark}
    </li>
  </ul>
}

// This counts whole letters, so a Bangla conjunct isn't cut in two.
fn shortened(name: Str, limit: Int) -> Text {
  letters = unicode.graphemes(name).list()
  if letters.size <= limit { name } else { "{letters[..limit - 1].join("")}…" }
}
