import tasks
import ./project { Problem }
import ./sphere { Circle }
import ./station { BadLine, Dip, Kind, Reading, Strike }

fn text_of(project: Project) -> Text { Page(project).render(:watching, Moment.epoch()).text() }

test "each kind of pole is drawn on its own net" {
  var project = Project(Circle(10.0))
  _ = project.record("a.txt", :readings([Reading { kind: :joint, strike: 10.0, dip: 20.0 }]))
  (bedding, some(joints)) = text_of(project).cut_text("Poles to joints") else panic("no title")
  expect not bedding.contains("<path fill") and joints.contains("<path fill")
}

test "a problem is shown with its first few lines, and with what's counted meanwhile" {
  var project = Project(Circle(10.0))
  lines = List.filled_by(7, at => BadLine { number: at + 1, mistake: :bad_dip })
  _ = project.record("<b>.txt", :readings([Reading { kind: :joint, strike: 10.0, dip: 20.0 }]))
  _ = project.record("<b>.txt", :problem(:bad_lines(lines)))
  expect text_of(project).contains(
    "&lt;b&gt;.txt:5: the dip must be a number from 0 to 90<br>and 2 more<br><i>Its earlier readings"
  )
}

test "a huge file that isn't a station adds little to the work of each page" {
  var project = Project(Circle(10.0))
  lines = List.filled_by(1_000_000, at => BadLine { number: at + 1, mistake: :unknown_kind })
  _ = project.record("point cloud.txt", :problem(:bad_lines(lines)))

  // Memory stands in for time here, since it doesn't depend on the machine.
  html = tasks.isolated(limits: tasks.Limits { memory: 4 << 20 }, () => text_of(project))
  expect html.contains("and 999995 more")
}

const typo: Problem = :bad_lines([BadLine { number: 1, mistake: :bad_dip }])

test "a broken file that had no readings says that nothing from it is counted" {
  var project = Project(Circle(10.0))
  if each(true, false) { _ = project.record("a.txt", :readings([])) }
  _ = project.record("a.txt", :problem(typo))
  expect text_of(project).contains("0 to 90<br><i>Nothing from it is counted.</i></p>")
}

type Place = a | n | n_a | n_b | nb
type Look = one_bed | empty | typo | unreadable | link | gone

fn Place.path(self) -> Text {
  if self is :n { "n" } else { @name.replace("_", "/") + ".txt" }
}

test "each problem says whether any pole from its file or folder is counted" (
  looks: List<(Place, Look)>,
) {
  var project = Project(Circle(10.0))
  for (place, look) in looks {
    _ = project.record(place.path(), match look {
      :one_bed => :readings([Reading { kind: :bedding, strike: 10.0, dip: 20.0 }])
      :empty => :readings([])
      :typo => :problem(typo)
      :unreadable => :problem(:unreadable(:denied))
      :link => :not_file(:unreadable(:link))
      :gone => :no_station
    })
  }

  html = text_of(project)
  for name, _ in project.problems {
    has_poles = project.tally.stations.any((station, readings) => {
      (station == name or station.starts_with("{name}/")) and not readings.is_empty()
    })

    note = if has_poles {
      "Its earlier readings are still counted."
    } else {
      "Nothing from it is counted."
    }

    section = html.lines().first_where(line => line.starts_with("<p class='warning'>{name}:"))
    expect section is some(line) and line.ends_with("<br><i>{note}</i></p>")
  }
}

fn text_with_domains(project: Project) -> Text {
  Page(project, Analysis(project)).render(:watching, Moment.epoch()).text()
}

fn readings(count: Size, kind: Kind, strike: Strike, dip: Dip) -> List<Reading> {
  List.filled(count, Reading { kind, strike, dip })
}

// Two limbs of a fold, one of them with a joint set and the other with a typo.
fn folded_project() -> Project {
  var project = Project(Circle(10.0), :by_domain)
  _ = project.record("west/a.txt", :readings(readings(3, :bedding, 210.0, 45.0)))
  _ = project.record("west/a.txt", :problem(typo))
  _ = project.record("<east>/a.txt", :readings(readings(3, :bedding, 330.0, 45.0)))
  _ = project.record("<east>/b.txt", :readings(readings(5, :joint, 90.0, 80.0)))
  project
}

// The text of the page's headings, results and problems, in order.
fn outline(html: Str) -> List<Text> {
  var texts = List<Text>(), is_in_results = false
  for piece in html.split('<') {
    (tag, some(text)) = piece.cut('>') else continue
    if tag.starts_with("ul") or tag.starts_with("ol") { is_in_results = tag.contains("results") }
    if tag is "h1" | "h2" | "p class='warning'" or (tag == "li" and is_in_results) {
      texts.push(text)
    }
  }

  texts
}

test "the project's nets and results come first, then the problems, then each domain's" {
  expect outline(text_with_domains(folded_project())) == [
    "3 stations, 6 bedding poles, 5 joint poles, 1 file needs attention",
    "Poles to bedding",
    "fold axis 27 toward 000",
    "Poles to joints",
    "joint set 090/80, 5 poles",
    "west/a.txt:1: the dip must be a number from 0 to 90",
    "&lt;east&gt;: 2 stations, 3 bedding poles, 5 joint poles",
    "Poles to bedding",
    "mean bedding 330/45",
    "Poles to joints",
    "joint set 090/80, 5 poles",
    "west: 1 station, 3 bedding poles, 0 joint poles, 1 file needs attention",
    "Poles to bedding",
    "mean bedding 210/45",
    "Poles to joints",
  ]
}

test "each domain's nets show its own poles" {
  nets = text_with_domains(folded_project()).split_text("<figure>").list()[1..]
  expect nets.map(net => net.contains("<path fill")) == [true, true, true, true, true, false]
}

test "over 50 domains, the page says so and gives only the whole project" {
  var project = Project(Circle(10.0), :by_domain)
  for number in 0..51 {
    _ = project.record("{number}/a.txt", :readings(readings(1, :bedding, 45.0, 30.0)))
  }

  expect outline(text_with_domains(project)) == [
    "51 stations, 51 bedding poles, 0 joint poles",
    "Poles to bedding",
    "mean bedding 045/30",
    "Poles to joints",
    "There are over 50 domains, so only the whole project is given.",
  ]
}

test "each result is marked on its own net, and has an entry in that net's key" {
  nets = text_with_domains(folded_project()).split_text("<figure>").list()[1..]
  expect nets.map(net => net.count("translate(")) == [1, 1, 1, 1, 1, 0]
  for at, net in nets {
    expect net.count("fill='none' stroke='#0b4fc4'") == if at == 0 { 2 } else { 0 }
    expect net.contains("</svg>Fold axis<") == (at == 0)
    expect net.contains("</svg>Great circle") == (at == 0)
    expect net.contains("</svg>Pole of the mean bedding<") == (at is 2 | 4)
    expect net.contains("</svg>Pole of set 1<") == (at is 1 | 3)
  }
}
