// Draws a grid as an SVG stereonet: the lower hemisphere, in equal-area projection.
import markup
import ./attitude { Axis, Plane }
import ./grid { Grid }
import ./nodes
import ./sphere

const rim = 200.0

// From a count of zero up to the highest band.
const colors: List<Text> = [
  "#ffffff", "#fff3c4", "#fed98e", "#feb24c", "#fd8d3c", "#f0512c", "#c91d25", "#7f0026",
]

// Each color but the first stands for `width` counts.
data Bands { width: Int, highest: Int }

fn Bands.new(highest: Int) -> Bands {
  Bands { width: max(highest.ceil_div(colors.size - 1), 1), highest }
}

fn Bands.of(self, count: Int) -> Int { count.ceil_div(@width) }

fn Bands.label(self, band: Int) -> Text {
  low = if band == 0 { 0 } else { (band - 1) * @width + 1 }
  high = min(band * @width, @highest)
  if low == high { low.with_commas() } else { "{low.with_commas()}–{high.with_commas()}" }
}

// What's drawn over the counts. A joint set has its place in the list of results, from 1.
pub type Mark =
  | mean_bedding(Plane)
  | fold_axis(Axis)
  | great_circle(Axis)
  | joint_set(Plane, number: Int)

// The net, and below it the key to its colors and marks.
pub fn draw(grid: Grid, marks: [Mark] = []) -> Html {
  bands = Bands(grid.counts.max() else panic("a grid has nodes"))
  var areas = List<Html>(), key = List<Html>()
  for band, outline in outlines(grid.counts.map(count => bands.of(count))) {
    color = colors[band]
    if band > 0 {
      areas.push("<path fill='{color}' stroke='{color}' stroke-width='0.5' d='{outline}'/>")
    }

    key.push("""
      <li><svg viewBox="0 0 1 1"><rect width="1" height="1" fill="{color}"/></svg>{bands.label(band)}</li>
      """)
  }

  """
    <svg class="net" viewBox="-215 -230 430 445">
    <circle r="{rim}" fill="#ffffff"/>
    {areas}
    <g fill="none" stroke="#000000" stroke-opacity="0.2">
    <circle r="{distance(30.0).round_to(1)}"/><circle r="{distance(60.0).round_to(1)}"/>
    <path d="M-208 0H208M0 -208V208"/>
    </g>
    <circle r="{rim}" fill="none" stroke="#000000" stroke-width="1.5"/>
    <text y="-213" text-anchor="middle">N</text>{marks.map(mark => mark.draw())}
    </svg>
    <ul class="key">{key}</ul>{key_to(marks)}
    """
}

// Blue stands out from every band's color.
const mark_color = "#0b4fc4"

fn Mark.draw(self) -> Html {
  (trend, plunge) = match self {
    :mean_bedding(plane) | :joint_set(plane, _) => (plane.strike - 90, 90 - plane.dip)
    :fold_axis(axis) => (axis.trend, axis.plunge)
    :great_circle(axis) => return stroke(great_circle(axis))
  }

  "<g transform='translate({point(distance(F64(plunge)), F64(trend))})'>{@symbol()}</g>"
}

// It's centered on the origin.
fn Mark.symbol(self) -> Html {
  shape: Html = match self {
    :mean_bedding(_) => "<path d='M0 -9L9 0L0 9L-9 0Z'/>"
    :fold_axis(_) => "<path d='M0 -10L9 5H-9Z'/>"
    :great_circle(_) => return stroke("M-10 0H10")
    :joint_set(_, number) => """
      <circle r='9'/><text y='4.5' font-size='13' text-anchor='middle' fill='#ffffff' stroke='none'>{number}</text>
      """
  }

  "<g fill='{mark_color}' stroke='#ffffff' stroke-width='1.5'>{shape}</g>"
}

fn stroke(path: Str) -> Html {
  "<path d='{path}' fill='none' stroke='{mark_color}' stroke-width='2'/>"
}

fn Mark.meaning(self) -> Text {
  match self {
    :mean_bedding(_) => "Pole of the mean bedding"
    :fold_axis(_) => "Fold axis"
    :great_circle(_) => "Great circle at 90° to the fold axis"
    :joint_set(_, number) => "Pole of set {number}"
  }
}

fn key_to(marks: [Mark]) -> Html {
  if marks.is_empty() { return "" }
  entries: List<Html> =
    marks.map(mark => "<li><svg viewBox='-11 -11 22 22'>{mark.symbol()}</svg>{mark.meaning()}</li>")
  "<ul class='key marks'>{entries}</ul>"
}

// The path of the lines that are at right angles to an axis. It runs from rim to rim, or for an
// upright axis all the way around it.
fn great_circle(axis: Axis) -> Text {
  level = sphere.line(F64(axis.trend + 90), 0.0)
  steepest = sphere.line(F64(axis.trend + 180), F64(90 - axis.plunge))
  var points = List<Text>()
  for degrees in 0..=(if axis.plunge == 90 { 360 } else { 180 }) by 3 {
    angle = F64(degrees).to_radians()
    line = level * angle.cos() + steepest * angle.sin()
    trend = line.east.atan2(line.north).to_degrees()
    points.push(point(distance(line.down.asin().to_degrees()), trend))
  }

  "M{points.join("L")}"
}

// For each band, the path around its nodes' cells. Neighbors in a ring share one sector.
fn outlines(band_of_node: [Int]) -> List<Text> {
  var paths = List<Text>(), first = 0
  for ring in 0..=nodes.last_ring {
    count = nodes.count_in_ring(ring)
    var step = 0
    for run in band_of_node[first..first + count].chunks_by(band => band) {
      from = 360.0 * (F64(step) - 0.5) / F64(count)
      paths.grow_to(run[0] + 1, "")
      paths[run[0]].add(sector(ring, from, from + 360.0 * F64(run.size) / F64(count)))
      step += run.size
    }

    first += count
  }

  paths
}

// Each edge is two arcs, since SVG can't draw a whole circle as one.
fn sector(ring: Int, from: F64, to: F64) -> Text {
  plunge = F64(90 - ring * nodes.ring_spacing)
  half_width = F64(nodes.ring_spacing) / 2.0
  inner = distance(min(plunge + half_width, 90.0))
  outer = distance(max(plunge - half_width, 0.0))
  middle = (from + to) / 2.0
  out = "M{point(outer, from)}{arc(outer, middle, 1)}{arc(outer, to, 1)}"
  back = "L{point(inner, to)}{arc(inner, middle, 0)}{arc(inner, from, 0)}"
  "{out}{back}Z"
}

// `sweep` is 1 for clockwise, and 0 for the other way.
fn arc(radius: F64, to: F64, sweep: Int) -> Text {
  "A{radius.to_fixed(2)} {radius.to_fixed(2)} 0 0 {sweep} {point(radius, to)}"
}

// How far from the center a line of this plunge is drawn.
fn distance(plunge: F64) -> F64 {
  rim * 2.0.sqrt() * ((90.0 - plunge) / 2.0).to_radians().sin()
}

// North is up, and SVG's y runs down.
fn point(radius: F64, trend: F64) -> Text {
  x = radius * trend.to_radians().sin()
  y = -radius * trend.to_radians().cos()
  "{x.to_fixed(2)} {y.to_fixed(2)}"
}
