// What the program writes: the files in the output folder, and its messages.
import io
import printf
import ./nodes
import ./page
import ./project { Problem, Project }
import ./tally { Tally }

// Both grids are in one file, so that a reader never gets them from different moments. The files
// needn't be durable, since every run writes them afresh.
pub fn save(out: Path, project: Project, status: page.Status) {
  claim never uses files except [io.make_folders, io.save]
  claim before io.save(path, _, _) {
    identical(path, csv_path(out)) or identical(path, page_path(out))
  }

  io.make_folders(out, durable: false)
  io.save(csv_path(out), grids_csv(project.tally), durable: false)
  html = page.render(project, status, Clock.now())
  io.save(page_path(out), html.text(), durable: false)
}

fn csv_path(out: Path) -> Path { "{out}/grids.csv" }
fn page_path(out: Path) -> Path { "{out}/stereonet.html" }

fn grids_csv(tally: Tally) -> Text {
  var csv = "trend,plunge,bedding,joints\n"
  for at, node in nodes.all {
    csv.add("{node.trend},{node.plunge},{tally.bedding.counts[at]},{tally.joints.counts[at]}\n")
  }

  csv
}

pub fn report_problem(name: Str, problem: Problem) {
  for message in problem.messages(printf.replace_control_chars(name)) { io.print_error(message) }
}
