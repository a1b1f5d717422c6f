// Saves files in the output folder, and tells whether they're still as they were saved.
import io
import ./last_good { LastGood, ProjectId, Remembered }

const last_good_name = ".last-good"

// The files that show a count.
pub table View | file_name: Str {
  list         | "readings.txt"
  grids        | "grids.csv"
  page         | "stereonet.html"
}

// The output folder, which no other copy can write to while this is held. A Folder follows no link,
// which might lead to a station file.
pub type Output {
  path: Path,
  folder: io.Folder,
  lock: io.Lock,
  saved_stats: Map<Text, io.Stat?> = Map(),
  // What was last saved in .last-good.
  remembered: LastGood? = none,
}

pub type Taken { path: Path }

pub Taken is Shown {
  fn text(self) -> LogLine { "another copy is writing to {@path}" }
}

// Makes the folder if it's missing.
pub fn Output.open(path: Path) -> Output {
  claim never uses files except [io.Folder.open_or_create, io.Folder.lock]
  claim before io.Folder.open_or_create(opened) { identical(opened, path) }
  claim if succeeds { identical(result.path, path) }

  folder = io.Folder.open_or_create(path)
  lock = folder.lock(0s) catch io.Error { reason: :busy, .. } { fail Taken { path } }
  Output { path, folder, lock }
}

// What an earlier run remembered of this project. If .last-good is there but can't be read, this
// fails, since going on would replace it.
pub fn Output.recall(self, project: ProjectId) -> Map<Text, Remembered> {
  contents = @folder.read(last_good_name) catch e {
    // What isn't a file is refused when it comes to be saved, as under any output file's name.
    if e.reason is :missing | :link | :is_folder | :not_file { return Map() }
    fail e
  }

  saved = last_good.decode(contents) else {
    name = @folder.name_of(last_good_name)
    io.print_error("stereonet: {name} is damaged, so no earlier readings are used")
    return Map()
  }

  if saved.project.is_same_folder(project) { take saved.stations } else { Map() }
}

// Brings .last-good up to date. It has to outlast a power cut, since it can't be made again.
pub fn Output.remember(edit self, take memory: LastGood) {
  claim never uses files except [files.read, io.Folder.save]
  claim before io.Folder.save(_, name, _, _, durable) { name == ".last-good" and durable }

  if @remembered == memory and @is_untouched(last_good_name) { return }
  @write(last_good_name, memory.encode(), durable: true)
  @remembered = memory
}

// This needn't be durable, since a view can be made again.
pub fn Output.save(edit self, view: View, contents: [u8]) {
  claim never uses files except [files.read, io.Folder.save]
  claim before io.Folder.save(_, name, _, _, _) { name == view.file_name }

  @write(view.file_name, contents, durable: false)
}

fn Output.write(edit self, name: Str, contents: [u8], durable: Bool) {
  @folder.save(name, contents, durable: durable)
  @saved_stats[name] = @folder.stat(name)
}

// False if someone has removed, moved or changed .last-good or one of these views since it was
// saved, or if that can't be told.
pub fn Output.is_as_saved(self, views: [View]) -> Bool {
  names = [last_good_name] + views.map(view => view.file_name)
  (@is_in_place() and names.all(name => @is_untouched(name))) catch _ { false }
}

// The lock stays with the folder, and not with its name.
pub fn Output.is_in_place(self) -> Bool {
  io.stat(@path) is some(named) and @folder.stat() is some(held) and named.is_same_file(held)
}

fn Output.is_untouched(self, name: Str) -> Bool {
  @folder.stat(name) is some(stat) and @saved_stats.get(name) == some(some(stat))
}
