// The page for the lead's screen. It reloads itself, so it needs no server.
import markup
import parallel
import time
import ./analysis { Analysis, Domain }
import ./grid { Grid }
import ./plot { Mark }
import ./project { Project }
import ./results { Results }

pub type Status = watching | not_watching

const style: Html = embed "style.html"
const domains_style: Html = embed "domains.html"

// A watcher that's killed or suspended can't mark its page, so the browser has to judge its age.
const age_check: Html = embed "stale.html"

// Any text file may be dropped into the project, and it mustn't bury the others' problems.
const messages_per_file = 5

// All that the page shows of one count. It's kept so that the page can be written again later.
pub type Page {
  summary: Text,
  radius: F64,
  styles: List<Html>,
  figures: List<Html>,
  problems: List<Html>,
  domains: List<Html>,
}

// There's an analysis if --domains was given.
pub fn Page.new(project: Project, analysis: Analysis? = none) -> Page {
  results = analysis?.whole else Results {}
  Page {
    summary: project.summary(),
    radius: project.tally.bedding.circle.radius,
    styles: if analysis is none { [style] } else { [style, domains_style] },
    figures: figures(project.tally.bedding, project.tally.joints, results),
    problems: problems(project),
    domains: match analysis {
      none => []
      some(given) if given.has_too_many => [too_many_warning()]
      some(given) => parallel.map(given.domains, domain => section(domain))
    },
  }
}

pub fn Page.render(self, status: Status, now: Moment) -> Html {
  notice: Html = match status {
    :watching => """
      <p class='warning' id='stale' hidden data-written='{now.ms()}'>This page may be out of date.
      The program hasn't renewed it for over 30 seconds.</p>
      {age_check}
      """
    :not_watching =>
      "<p class='warning'>The folder isn't being watched, so later edits aren't shown.</p>"
  }

  """
    <!doctype html>
    <html lang="en">
    <meta charset="utf-8">
    <meta http-equiv="refresh" content="2">
    <meta name="viewport" content="width=device-width">
    <title>Stereonet</title>
    {@styles}
    <h1>{@summary}</h1>
    <p>Poles within {@radius.round_to(3)}° of each node. Lower hemisphere,
    equal area. Updated {time.format(Moment.from_seconds(now.seconds()))}.</p>
    {notice}
    <main>
    {@figures}
    </main>
    {@problems}{@domains}
    </html>
    """
}

fn too_many_warning() -> Html {
  "<p class='warning'>There are {analysis.too_many_notice}.</p>"
}

fn section(domain: Domain) -> Html {
  nets = figures(domain.nets.bedding, domain.nets.joints, domain.results)
  "<section><h1>{domain.heading()}</h1><div class='nets'>{nets}</div></section>\n"
}

fn figures(bedding: Grid, joints: Grid, results: Results) -> List<Html> {
  (beds, sets) = (items(results.bedding.lines()), items(results.joint_sets.map(set => set.line())))
  bed_list: Html = if beds.is_empty() { "" } else { "<ul class='results'>{beds}</ul>" }
  set_list: Html = if sets.is_empty() { "" } else { "<ol class='results'>{sets}</ol>" }
  [
    "<figure><h2>Poles to bedding</h2>{plot.draw(bedding, bedding_marks(results))}{bed_list}</figure>",
    "<figure><h2>Poles to joints</h2>{plot.draw(joints, joint_marks(results))}{set_list}</figure>",
  ]
}

fn bedding_marks(results: Results) -> List<Mark> {
  var marks = List<Mark>()
  if results.bedding.fold_axis is some(axis) {
    marks.append([:great_circle(axis), :fold_axis(axis)])
  }

  if results.bedding.mean is some(plane) { marks.push(:mean_bedding(plane)) }
  marks
}

fn joint_marks(results: Results) -> List<Mark> {
  List.filled_by(results.joint_sets.size, at => :joint_set(results.joint_sets[at].plane, at + 1))
}

fn items(lines: [Text]) -> List<Html> { lines.map(line => "<li>{line}</li>") }

fn problems(project: Project) -> List<Html> {
  counted = still_counted(project)
  var sections = List<Html>()
  for name in project.problems.keys().sorted() {
    problem = project.problems[name]
    count = problem.message_count()
    var lines = List<Html>()
    for at in 0..min(count, messages_per_file) { lines.push("{problem.message(name, at)}<br>") }
    if count > lines.size { lines.push("and {count - lines.size} more<br>") }
    if counted.has(name) {
      lines.push("<i>Its earlier readings are still counted.</i>")
    } else {
      lines.push("<i>Nothing from it is counted.</i>")
    }

    sections.push("<p class='warning'>{lines}</p>\n")
  }

  sections
}

// The files and folders that have a problem, and yet some poles on the net.
fn still_counted(project: Project) -> Set<Text> {
  var names = Set<Text>()
  for name, readings in project.tally.stations {
    if readings.is_empty() { continue }
    if project.problems.has(name) { names.add(name) }
    for at, byte in name.bytes {
      if byte == '/' and project.problems.has(name[..at]) { names.add(name[..at]) }
    }
  }

  names
}
