// What the program writes: the files in the output folder, and its messages.
import io
import printf
import ./nodes
import ./page
import ./project { Problem, Project }
import ./tally { Tally }

// Both grids are in one file, so that a reader never gets them from different moments. The files
// needn't be durable, since every run writes them afresh.
pub fn save(out: Path, project: Project, status: page.Status) {
  claim never uses files except [io.Folder.open_or_create, io.Folder.save]
  claim before io.Folder.save(_, name, _, _, _) { name == "grids.csv" or name == "stereonet.html" }

  // A Folder follows no link, which might lead to a station file.
  folder = io.Folder.open_or_create(out)
  folder.save("grids.csv", grids_csv(project.tally), durable: false)
  html = page.render(project, status, Clock.now())
  folder.save("stereonet.html", html.text(), durable: false)
}

fn grids_csv(tally: Tally) -> Text {
  var csv = "trend,plunge,bedding,joints\n"
  for at, node in nodes.all {
    csv.add("{node.trend},{node.plunge},{tally.bedding.counts[at]},{tally.joints.counts[at]}\n")
  }

  csv
}

pub fn report_problem(name: Str, problem: Problem) {
  for message in problem.messages(printf.replace_control_chars(name)) { io.print_error(message) }
}
