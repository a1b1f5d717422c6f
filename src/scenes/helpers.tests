// What the scenes share. Unless a scene says otherwise, the project is the folder p, the output
// goes to o, and the radius is 10°.
import io
import server/scenarios {
  CommandResult, HostProcess, main_host, read_file, run_command, start_command,
}
import ../main { with_files }
import ../model { FieldReading }
import ./notebook { Edit, Editor, Gap, pause, rename, save_as }

pub const bed = FieldReading { kind: :bedding, strike: 45, dip: 30 }
pub const joint = FieldReading { kind: :joint, strike: 120, dip: 85 }

// One of three stations.
pub type Number = Int where 0 <= it <= 2

pub type Condition = good | fresh_typo | old_typo

pub type Edits = List<(Edit, Gap)> where it.size <= 8

// Does what a geologist would, on the watcher's machine.
pub fn act(steps: fn()) { main_host().run_function(steps) }

// The watcher gets all of these changes at once, as it does when they're quick or it's busy.
pub fn unnoticed(watcher: HostProcess, steps: fn()) {
  watcher.signal(:stop)
  act(steps)
  watcher.signal(:cont)
  pause(30ms)
}

pub const usual_arguments = "p --out o --radius 10"

pub table Mode | option: Str {
  once         | "--once"
  watch        | ""
}

pub fn start_run(mode: Mode, options: Str = "") -> HostProcess {
  start_command("{usual_arguments} {mode.option} {options}")
}

pub fn start_watch(options: Str = "") -> HostProcess { start_run(:watch, options) }

pub fn count_once(options: Str = "") -> CommandResult {
  run_command("{usual_arguments} --once {options}")
}

// Runs a scene beside a watcher, whose project starts with one bed in p/a.txt.
pub fn with_watcher(scene: fn(HostProcess)) {
  with_files([("p/a.txt", "bedding 045 30\n")], () => {
    watcher = start_watch()
    expect_grids([bed])
    scene(watcher)
  })
}

// Ends a watcher as the laptop's shutdown does.
pub fn shut_down(watcher: HostProcess) {
  watcher.signal(:term)
  expect watcher.wait_for_exit(1s) == 143
}

pub type Ending = shut_down | killed | power_cut

pub fn end_run(watcher: HostProcess, ending: Ending) {
  match ending {
    :shut_down => shut_down(watcher)
    :killed => watcher.signal(:kill)
    :power_cut => {
      main_host().power_loss()
      main_host().start()
    }
  }

  pause(10ms)
}

// Checks what the output shows after one second.
pub fn expect_grids(readings: [FieldReading]) {
  pause(1s)
  expect read_file("o/grids.csv") == model.csv(readings, 10.0)
}

// `mention` is what standard error has to contain.
pub fn expect_count(arguments: Str, exit_code: Int, summary: Str, mention: Str = "") {
  result = run_command("{arguments} --once")
  expect result.exit_code == exit_code and result.stdout == "{summary}\n"
  expect if mention == "" { result.stderr == "" } else { result.stderr.contains(mention) }
}

// Checks what the next run shows, whether it's a watch or a single count.
pub fn expect_restart(readings: [FieldReading]) {
  _ = start_run(each(Mode.all))
  expect_grids(readings)
}

// The number of bedding poles and of joint poles in each count that the watcher has shown.
pub fn pole_counts(watcher: HostProcess) -> List<(Int?, Int?)> {
  watcher.stdout().lines().map(line => {
    words = line.words().list()
    (words[2].to_int(), words[5].to_int())
  })
}

pub fn page_is_live() -> Bool {
  html = read_file("o/stereonet.html") else panic("there's no page")
  not html.contains("isn't being watched")
}

pub type OutputFile = csv | page | last_good

pub fn OutputFile.path(self) -> Path {
  match self {
    :csv => "o/grids.csv"
    :page => "o/stereonet.html"
    :last_good => "o/.last-good"
  }
}

// What a backup, a cleanup or a checkout may do to the output.
pub type Meddling =
  | remove(OutputFile)
  | overwrite(OutputFile, Editor)
  | remove_folder
  | move_folder
  | replace_folder_with_copy

pub fn meddle(meddling: Meddling) {
  io.remove_tree("old")
  match meddling {
    :remove(file) => io.remove(file.path())
    :overwrite(file, editor) => save_as(editor, file.path(), "last week's")
    :remove_folder => io.remove_tree("o")
    :move_folder => rename("o", "old")
    :replace_folder_with_copy => {
      rename("o", "old")
      io.make_folders("o")
      for name in io.list_names("old") { io.copy_file("old/{name}", "o/{name}") }
    }
  }
}

pub fn expect_domains(arguments: Str, exit_code: Int, lines: Str, mention: Str = "") {
  expect_count("p --out net --domains {arguments}", exit_code, lines, mention)
}
