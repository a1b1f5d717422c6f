import tasks
import ./project { Problem }
import ./sphere { Circle }
import ./station { BadLine, Reading }

fn text_of(project: Project) -> Text { Page(project).render(:watching, Moment.epoch()).text() }

test "each kind of pole is drawn on its own net" {
  var project = Project(Circle(10.0))
  _ = project.record("a.txt", :readings([Reading { kind: :joint, strike: 10.0, dip: 20.0 }]))
  (bedding, some(joints)) = text_of(project).cut_text("Poles to joints") else panic("no title")
  expect not bedding.contains("<path fill") and joints.contains("<path fill")
}

test "a problem is shown with its first few lines, and with what's counted meanwhile" {
  var project = Project(Circle(10.0))
  lines = List.filled_by(7, at => BadLine { number: at + 1, mistake: :bad_dip })
  _ = project.record("<b>.txt", :readings([Reading { kind: :joint, strike: 10.0, dip: 20.0 }]))
  _ = project.record("<b>.txt", :problem(:bad_lines(lines)))
  expect text_of(project).contains(
    "&lt;b&gt;.txt:5: the dip must be a number from 0 to 90<br>and 2 more<br><i>Its earlier readings"
  )
}

test "a huge file that isn't a station adds little to the work of each page" {
  var project = Project(Circle(10.0))
  lines = List.filled_by(1_000_000, at => BadLine { number: at + 1, mistake: :unknown_kind })
  _ = project.record("point cloud.txt", :problem(:bad_lines(lines)))

  // Memory stands in for time here, since it doesn't depend on the machine.
  html = tasks.isolated(limits: tasks.Limits { memory: 4 << 20 }, () => text_of(project))
  expect html.contains("and 999995 more")
}

const typo: Problem = :bad_lines([BadLine { number: 1, mistake: :bad_dip }])

test "a broken file that had no readings says that nothing from it is counted" {
  var project = Project(Circle(10.0))
  if each(true, false) { _ = project.record("a.txt", :readings([])) }
  _ = project.record("a.txt", :problem(typo))
  expect text_of(project).contains("0 to 90<br><i>Nothing from it is counted.</i></p>")
}

type Place = a | n | n_a | n_b | nb
type Look = one_bed | empty | typo | unreadable | link | gone

fn Place.path(self) -> Text {
  if self is :n { "n" } else { @name.replace("_", "/") + ".txt" }
}

test "each problem says whether any pole from its file or folder is counted" (
  looks: List<(Place, Look)>,
) {
  var project = Project(Circle(10.0))
  for (place, look) in looks {
    _ = project.record(place.path(), match look {
      :one_bed => :readings([Reading { kind: :bedding, strike: 10.0, dip: 20.0 }])
      :empty => :readings([])
      :typo => :problem(typo)
      :unreadable => :problem(:unreadable(:denied))
      :link => :not_file(:unreadable(:link))
      :gone => :no_station
    })
  }

  html = text_of(project)
  for name, _ in project.problems {
    has_poles = project.tally.stations.any((station, readings) => {
      (station == name or station.starts_with("{name}/")) and not readings.is_empty()
    })

    note = if has_poles {
      "Its earlier readings are still counted."
    } else {
      "Nothing from it is counted."
    }

    section = html.lines().first_where(line => line.starts_with("<p class='warning'>{name}:"))
    expect section is some(line) and line.ends_with("<br><i>{note}</i></p>")
  }
}
