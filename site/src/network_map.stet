// The drawing of the village at night, in which a home that's ready is lit.
import unicode
import extra/zoomable { Zoomable }
import ../../share/status { Status }
import ../../src/jobs { JobRow }
import ./map_layout { Link, Spot, supply }

// A small village is drawn on a sheet this wide, so that it isn't blown up to fill the screen.
const least_width = 900

pub view NetworkMap(rows: List<JobRow>) {
  live sheet =
    map_layout.lay_out(rows.map(row => Link { id: row.id, kind: row.kind, feeder: row.feeder }))
  live width = max(@sheet.width, least_width)
  live connected = Set.of(rows.filter(row => row.status is :connected).map(row => row.id))

  <div class="map dark">
    <Zoomable label="The village's lines" most={F64(@width) / 200.0}>
      <svg class="sheet" viewBox="0 0 {@width} {max(@sheet.height, 260)}">
        for i, row in rows {
          spot = @sheet.spots[i]
          is_fed = if row.feeder is some(feeder) { @connected.has(feeder) } else { true }

          // Several jobs share this wire, so it shows their feeder's state and not their own.
          reach = if row.kind is :home { spot.end.x } else { spot.start.x }
          <path
            class="tap"
            class.fed={is_fed}
            d="M{spot.start.x} {spot.start.y} V{spot.end.y} H{reach}"
          />
        }
        for i, row in rows { <DrawnJob row={row} spot={@sheet.spots[i]}/> }
        <g class="supply" transform="translate({supply.x} {supply.y})">
          <circle r="17"/>
          <path d="M2 -11 L-7 2 H-1 L-2 11 L7 -2 H1 Z"/>
          <text y="-26">"Supply"</text>
        </g>
      </svg>
    </Zoomable>
    <Legend/>
  </div>
}

view DrawnJob(row: JobRow, spot: Spot) {
  // A view that began with the link would make an HTML one, which a drawing doesn't show.
  <g>
    <a
      href="/jobs/{row.id}"
      class="job is-{row.status.name}"
      aria-label="{row.name}: {row.status.label}"
    >
      if row.kind != :home {
        <path class="reach" d="M{spot.start.x + 12} {spot.end.y} H{spot.end.x}"/>
        <path class="wire" d="M{spot.start.x} {spot.end.y} H{spot.end.x}"/>
      }
      <g transform="translate({spot.end.x} {spot.end.y})">
        match row.kind {
          :span => <text x={(spot.start.x - spot.end.x) / 2} y="-10">
            {shortened(row.name, 18)}
          </text>
          :pole => {
            <path class="reach" d="M0 0 V-26"/>
            <path class="pole" d="M0 0 V-27 M-9 -22 H9 M-6 -15 H6"/>
            <circle class="joint" r="5"/>
            <text class="pole-name" y="-34">{shortened(row.name, 18)}</text>
          }
          :home => {
            (first, rest) = row.name.trim().cut(' ')
            <path class="drop" d="M0 0 V9"/>
            <House status={row.status}/>
            <text y="49">{shortened(first, 9)}</text>
            <text y="61">{shortened(rest else "", 9)}</text>
          }
        }
      </g>
    </a>
  </g>
}

// A cut-off home has a cross on it, so that color isn't the only sign.
view House(status: Status) {
  <path class="walls" d="M0 9 L16 21 H12 V35 H-12 V21 H-16 Z"/>
  <rect class="door" x="-3.5" y="24" width="7" height="11"/>
  if status is :cut_off {
    <circle class="cut-mark" cx="13" cy="12" r="7"/>
    <path class="cut-cross" d="M10 9 l6 6 m0 -6 l-6 6"/>
  }
}

view Legend() {
  <ul class="legend" aria-label="Key to the drawing">
    for status in Status.all.reversed() {
      <li class="is-{status.name}">
        <svg viewBox="-22 2 44 36" aria-hidden="true">
          if status is :ready | :cut_off {
            <House status={status}/>
          } else {
            <path class="wire" d="M-20 22 H20"/>
          }
        </svg>
        if status is :cut_off { "Wired, but cut off" } else { "{status.label}" }
      </li>
    }
  </ul>
}

// This counts whole letters, so a Bangla conjunct isn't cut in two.
fn shortened(name: Str, limit: Int) -> Text {
  letters = unicode.graphemes(name).list()
  if letters.size <= limit { name } else { "{letters[..limit - 1].join("")}…" }
}
