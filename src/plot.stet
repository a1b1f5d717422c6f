// Draws a grid as an SVG stereonet: the lower hemisphere, in equal-area projection.
import markup
import ./grid { Grid }
import ./nodes

const rim = 200.0

// From a count of zero up to the highest band.
const colors: List<Text> = [
  "#ffffff", "#fff3c4", "#fed98e", "#feb24c", "#fd8d3c", "#f0512c", "#c91d25", "#7f0026",
]

// Each color but the first stands for `width` counts.
data Bands { width: Int, highest: Int }

fn Bands.new(highest: Int) -> Bands {
  Bands { width: max(highest.ceil_div(colors.size - 1), 1), highest }
}

fn Bands.of(self, count: Int) -> Int { count.ceil_div(@width) }

fn Bands.label(self, band: Int) -> Text {
  low = if band == 0 { 0 } else { (band - 1) * @width + 1 }
  high = min(band * @width, @highest)
  if low == high { low.with_commas() } else { "{low.with_commas()}–{high.with_commas()}" }
}

// The net, and below it the key to its colors.
pub fn draw(grid: Grid) -> Html {
  bands = Bands(grid.counts.max() else panic("a grid has nodes"))
  var areas = List<Html>(), key = List<Html>()
  for band, outline in outlines(grid.counts.map(count => bands.of(count))) {
    color = colors[band]
    if band > 0 {
      areas.push("<path fill='{color}' stroke='{color}' stroke-width='0.5' d='{outline}'/>")
    }

    key.push("""
      <li><svg viewBox="0 0 1 1"><rect width="1" height="1" fill="{color}"/></svg>{bands.label(band)}</li>
      """)
  }

  """
    <svg class="net" viewBox="-215 -230 430 445">
    <circle r="{rim}" fill="#ffffff"/>
    {areas}
    <g fill="none" stroke="#000000" stroke-opacity="0.2">
    <circle r="{distance(30.0).round_to(1)}"/><circle r="{distance(60.0).round_to(1)}"/>
    <path d="M-208 0H208M0 -208V208"/>
    </g>
    <circle r="{rim}" fill="none" stroke="#000000" stroke-width="1.5"/>
    <text y="-213" text-anchor="middle">N</text>
    </svg>
    <ul class="key">{key}</ul>
    """
}

// For each band, the path around its nodes' cells. Neighbors in a ring share one sector.
fn outlines(band_of_node: [Int]) -> List<Text> {
  var paths = List<Text>(), first = 0
  for ring in 0..=nodes.last_ring {
    count = nodes.count_in_ring(ring)
    var step = 0
    for run in band_of_node[first..first + count].chunks_by(band => band) {
      from = 360.0 * (F64(step) - 0.5) / F64(count)
      paths.grow_to(run[0] + 1, "")
      paths[run[0]].add(sector(ring, from, from + 360.0 * F64(run.size) / F64(count)))
      step += run.size
    }

    first += count
  }

  paths
}

// Each edge is two arcs, since SVG can't draw a whole circle as one.
fn sector(ring: Int, from: F64, to: F64) -> Text {
  plunge = F64(90 - ring * nodes.ring_spacing)
  half_width = F64(nodes.ring_spacing) / 2.0
  inner = distance(min(plunge + half_width, 90.0))
  outer = distance(max(plunge - half_width, 0.0))
  middle = (from + to) / 2.0
  out = "M{point(outer, from)}{arc(outer, middle, 1)}{arc(outer, to, 1)}"
  back = "L{point(inner, to)}{arc(inner, middle, 0)}{arc(inner, from, 0)}"
  "{out}{back}Z"
}

// `sweep` is 1 for clockwise, and 0 for the other way.
fn arc(radius: F64, to: F64, sweep: Int) -> Text {
  "A{radius.to_fixed(2)} {radius.to_fixed(2)} 0 0 {sweep} {point(radius, to)}"
}

// How far from the center a line of this plunge is drawn.
fn distance(plunge: F64) -> F64 {
  rim * 2.0.sqrt() * ((90.0 - plunge) / 2.0).to_radians().sin()
}

// North is up, and SVG's y runs down.
fn point(radius: F64, trend: F64) -> Text {
  x = radius * trend.to_radians().sin()
  y = -radius * trend.to_radians().cos()
  "{x.to_fixed(2)} {y.to_fixed(2)}"
}
