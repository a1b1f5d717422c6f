// The page for the lead's screen. It reloads itself, so it needs no server.
import markup
import time
import ./grid { Grid }
import ./plot
import ./project { Project }

pub type Status = watching | not_watching

const style: Html = embed "style.html"

// A watcher that's killed or suspended can't mark its page, so the browser has to judge its age.
const age_check: Html = embed "stale.html"

// Any text file may be dropped into the project, and it mustn't bury the others' problems.
const messages_per_file = 5

// All that the page shows of one count. It's kept so that the page can be written again later.
pub type Page { summary: Text, radius: F64, figures: List<Html>, problems: List<Html> }

pub fn Page.new(project: Project) -> Page {
  Page {
    summary: project.summary(),
    radius: project.tally.bedding.circle.radius,
    figures: [
      figure("Poles to bedding", project.tally.bedding),
      figure("Poles to joints", project.tally.joints),
    ],
    problems: problems(project),
  }
}

pub fn Page.render(self, status: Status, now: Moment) -> Html {
  notice: Html = match status {
    :watching => """
      <p class='warning' id='stale' hidden data-written='{now.ms()}'>This page may be out of date.
      The program hasn't renewed it for over 30 seconds.</p>
      {age_check}
      """
    :not_watching =>
      "<p class='warning'>The folder isn't being watched, so later edits aren't shown.</p>"
  }

  """
    <!doctype html>
    <html lang="en">
    <meta charset="utf-8">
    <meta http-equiv="refresh" content="2">
    <meta name="viewport" content="width=device-width">
    <title>Stereonet</title>
    {style}
    <h1>{@summary}</h1>
    <p>Poles within {@radius.round_to(3)}° of each node. Lower hemisphere,
    equal area. Updated {time.format(Moment.from_seconds(now.seconds()))}.</p>
    {notice}
    <main>
    {@figures}
    </main>
    {@problems}
    </html>
    """
}

fn figure(title: Str, grid: Grid) -> Html { "<figure><h2>{title}</h2>{plot.draw(grid)}</figure>" }

fn problems(project: Project) -> List<Html> {
  counted = still_counted(project)
  var sections = List<Html>()
  for name in project.problems.keys().sorted() {
    problem = project.problems[name]
    count = problem.message_count()
    var lines = List<Html>()
    for at in 0..min(count, messages_per_file) { lines.push("{problem.message(name, at)}<br>") }
    if count > lines.size { lines.push("and {count - lines.size} more<br>") }
    if counted.has(name) {
      lines.push("<i>Its earlier readings are still counted.</i>")
    } else {
      lines.push("<i>Nothing from it is counted.</i>")
    }

    sections.push("<p class='warning'>{lines}</p>\n")
  }

  sections
}

// The files and folders that have a problem, and yet some poles on the net.
fn still_counted(project: Project) -> Set<Text> {
  var names = Set<Text>()
  for name, readings in project.tally.stations {
    if readings.is_empty() { continue }
    if project.problems.has(name) { names.add(name) }
    for at, byte in name.bytes {
      if byte == '/' and project.problems.has(name[..at]) { names.add(name[..at]) }
    }
  }

  names
}
