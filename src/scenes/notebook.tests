// A geologist who makes drawn edits in a folder, and a plain model of what they should count as.
import io
import tasks
import server/scenarios { HostProcess, read_file }
import ../model { FieldReading }

pub fn pause(time: Duration) { _ = tasks.sleep(time) }

pub type Editor = replaces | overwrites | overwrites_slowly | moves_aside | deletes_first

pub fn Editor.keeps_inode(self) -> Bool { self is :overwrites | :overwrites_slowly }

// Nothing is synced here or below, since the watcher could catch up during a sync.
pub fn save_as(editor: Editor, path: Path, text: Str) {
  match editor {
    :replaces => return io.save(path, text, durable: false)
    :overwrites | :overwrites_slowly => {}
    :moves_aside => rename(path, "{path}~")
    :deletes_first => io.remove(path, durable: false)
  }

  is_slow = editor is not :overwrites
  if is_slow { pause(150ms) }
  file = io.open_to_write(path, durable: false)
  file.resize(0)
  if is_slow { pause(1s) }
  file.add(text)
  file.close()  // The simulated disk would report the close of a dropped file late.
}

pub fn rename(from: Path, to: Path) { io.rename(from, to, durable: false) }

pub type Slot = a | b | c

// What's moved while a file has been emptied for a save, and is still open.
pub type Moved = file | folder | folder_to_new_folder

pub type Edit =
  | write(Slot, Editor, FieldReading)
  | typo(Slot, Editor)
  | typo_across_move(Slot, Moved)
  | rename(Slot, Slot)
  | remove(Slot)
  | move_to_new_folder(Slot)
  | rename_folder
  | move_folder_to_new_folder

pub table Gap   | time: Duration {
  at_once       | 0s
  soon          | 30ms
  as_it_settles | 300ms
  later         | 1s
}

const typo_text = "bedding 045 3o\n"
pub const typo_message = ":1: the dip must be a number from 0 to 90"

// `counts_as` is the reading in the file's last good version.
data File { text: Text, counts_as: FieldReading? }

pub type Notebook {
  owner: Text,
  // If there's one here, it's stopped except in the gaps between edits.
  held_up: HostProcess?,
  folder: Text,
  folders_made: Int = 0,
  files: Map<Slot, File> = Map(),
  // Where each slot's file is, below `folder`.
  subfolders: Map<Slot, Text> = Map(),
  // These were only just given a good version, or emptied. What a typo there should keep would
  // depend on whether the watcher had looked yet, so a typo waits until it has.
  unsettled: Set<Slot> = Set(),
  // Whether a folder has just been made or renamed, so that Linux reports nothing in it yet.
  is_unwatched: Bool = false,
  pub readonly has_made_typo: Bool = false,
}

// Makes a folder with two good stations, and then makes the edits in it.
pub fn work(owner: Str, edits: [(Edit, Gap)], held_up: HostProcess?) -> Notebook {
  var notebook = Notebook { owner, held_up, folder: owner }
  io.make_folders(in_project(owner))
  notebook.apply(:write(:a, :replaces, FieldReading { kind: :bedding, strike: 10, dip: 20 }))
  notebook.apply(:write(:b, :replaces, FieldReading { kind: :joint, strike: 200, dip: 70 }))
  notebook.wait(:later)
  for (step, gap) in edits {
    notebook.apply(step)
    notebook.wait(gap)
  }

  if held_up is some(watcher) { watcher.signal(:cont) }
  notebook
}

pub fn Notebook.readings(self) -> List<FieldReading> {
  @files.filter_map((_, file) => file.counts_as)
}

// The lines that readings.txt should have for these files.
pub fn Notebook.listed(self) -> List<Text> {
  @files.keys().sorted_by(slot => @name(slot)).filter_map(slot => {
    file = @files[slot]
    model.list_line(try file.counts_as, @name(slot), is_earlier: file.text == typo_text)
  })
}

// The top folder that all the files are in, if there are any.
pub fn Notebook.domain(self) -> Str? {
  if @files.is_empty() { none } else { @folder.cut('/').0 }
}

// What the watcher should have said about the files that are broken now.
pub fn Notebook.reports(self) -> List<Text> {
  broken = @files.keys().filter(slot => @files[slot].text == typo_text)
  broken.map(slot => "{@name(slot)}{typo_message}")
}

// Whether each file still holds what the geologist wrote.
pub fn Notebook.is_intact(self) -> Bool {
  @files.all((slot, file) => read_file("p/{@name(slot)}") == file.text)
}

pub fn in_project(name: Str) -> Path {
  top: Path = "p"
  top.inside(name) else panic("{name} is outside the project")
}

fn Notebook.name(self, slot: Slot) -> Text {
  "{@folder}/{@subfolders.get(slot) else ""}{@owner}-{slot.name}.txt"
}

fn Notebook.path(self, slot: Slot) -> Path { in_project(@name(slot)) }

fn Notebook.wait(edit self, gap: Gap) {
  if gap is :at_once { return }
  if @held_up is some(watcher) { watcher.signal(:cont) }
  pause(gap.time)
  if @held_up is some(watcher) { watcher.signal(:stop) }
  @is_unwatched = false
  if gap is :later { @unsettled.clear() }
}

fn Notebook.apply(edit self, step: Edit) {
  // Where Linux reports nothing, a new name looks just like one file deleted and another made, so
  // no program could follow any mix of those. They wait until the folder is watched. Fixed cases
  // try them without waiting.
  changes_names = match step {
    :rename(_, _) | :remove(_) => true
    :write(slot, _, _) | :typo(slot, _) => not @files.has(slot)
    :typo_across_move(_, _) => false
    :move_to_new_folder(_) | :rename_folder | :move_folder_to_new_folder => false
  }

  if changes_names and @is_unwatched { @wait(:soon) }
  match step {
    :write(slot, editor, reading) => {
      @save(slot, editor, File { text: model.file_text([reading]), counts_as: reading })
      @unsettled.add(slot)
    }
    :typo(slot, editor) => {
      if @unsettled.has(slot) { @wait(:later) }
      @save(slot, editor, File { text: typo_text, counts_as: @files.get(slot)?.counts_as })
      @has_made_typo = true
    }
    :typo_across_move(slot, moved) => if @files.has(slot) { @typo_across_move(slot, moved) }
    :rename(from, to) => if from != to { @rename(from, to) }
    :remove(slot) => if @files.swap_remove(slot) is not none {
      io.remove(@path(slot), durable: false)
      @unsettled.add(slot)
    }
    :move_to_new_folder(slot) => if @files.has(slot) {
      from = @path(slot)
      subfolder = @new_folder_name()
      io.make_folders(in_project("{@folder}/{subfolder}"), durable: false)
      @subfolders[slot] = "{subfolder}/"
      rename(from, @path(slot))
    }
    :rename_folder => @move_folder(@new_folder_name())
    :move_folder_to_new_folder => {
      parent = @new_folder_name()
      io.make_folders(in_project(parent), durable: false)
      @move_folder("{parent}/{@owner}")
    }
  }
}

fn Notebook.typo_across_move(edit self, slot: Slot, moved: Moved) {
  if @unsettled.has(slot) { @wait(:later) }
  file = io.open_to_write(@path(slot), durable: false)
  file.resize(0)
  @apply(match moved {
    :file => :move_to_new_folder(slot)
    :folder => :rename_folder
    :folder_to_new_folder => :move_folder_to_new_folder
  })

  @wait(:later)
  file.add(typo_text)
  file.close()
  @files[slot].text = typo_text
  @has_made_typo = true
}

fn Notebook.move_folder(edit self, to: Str) {
  rename(in_project(@folder), in_project(to))
  @folder = to
}

fn Notebook.save(edit self, slot: Slot, editor: Editor, file: File) {
  save_as(if @files.has(slot) { editor } else { :replaces }, @path(slot), file.text)
  @files[slot] = file
}

fn Notebook.rename(edit self, from: Slot, to: Slot) {
  var file = @files.swap_remove(from) else return

  // A file that was never good is a typo in the station that it replaces.
  if file.counts_as is none {
    if @unsettled.has(to) { @wait(:later) }
    file.counts_as = @files.get(to)?.counts_as
  }

  rename(@path(from), @path(to))
  @files[to] = file
  if @unsettled.has(from) { @unsettled.add(to) } else { _ = @unsettled.swap_remove(to) }

  // Its readings have left with it, whether or not the watcher has looked.
  _ = @unsettled.swap_remove(from)
}

fn Notebook.new_folder_name(edit self) -> Text {
  @folders_made += 1
  @is_unwatched = true
  "{@owner}{@folders_made}"
}
