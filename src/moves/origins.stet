// Tells one station's readings from another's, so that those which have moved are only counted
// under their new name. Equal readings can't show that, since two stations may well agree.
import ../stamp { Fingerprint }

// One reading of a good file. The file isn't enough by itself, since it may have several names.
pub data Origin { id: Int, file: Fingerprint }

// Where readings have moved to. It's final once a good file has been found there. That one is
// counted regardless, so no other file may have them, whatever its name.
pub data Home { name: Text, is_final: Bool }

pub type Origins {
  // Where each station's readings came from, as of its last look.
  by_name: Map<Text, Origin> = Map(),
  // The station's name that each has last moved to, since all was quiet.
  homes: Map<Origin, Home> = Map(),
  next_id: Int = 0,
}

pub fn Origins.new() -> Origins { Origins {} }
pub fn Origins.of(self, name: Str) -> Origin? { @by_name.get(name) }

pub fn Origins.set(edit self, name: Str, origin: Origin?) {
  if origin is some(known) { @by_name[name] = known } else { _ = @by_name.swap_remove(name) }
}

pub fn Origins.make(edit self, file: Fingerprint) -> Origin {
  @next_id += 1
  Origin { id: @next_id, file }
}

pub fn Origins.all(self) -> List<Origin> { @by_name.values() }

pub fn Origins.move_to(edit self, origin: Origin?, name: Str) {
  known = origin else return
  if not @is_taken_over(known) { @homes[known] = Home { name, is_final: false } }
}

// Notes that a good file has been found here. If these readings moved here, it takes them over.
pub fn Origins.settle(edit self, origin: Origin?, name: Str) {
  edit home = @homes.get(origin else return) else return
  if home.name == name { home.is_final = true }
}

pub fn Origins.is_taken_over(self, origin: Origin?) -> Bool {
  origin is some(known) and @homes.get(known)?.is_final == true
}

// Where these readings have gone, if they no longer belong under this name.
pub fn Origins.other_home(self, origin: Origin?, name: Str) -> Home? {
  home = try @homes.get(try origin)
  if home.is_final or home.name != name { home } else { none }
}

// Each station that still has readings which have moved.
pub fn Origins.left_behind(self) -> List<(Text, Home)> {
  @by_name.filter_map((name, origin) => (name, try @other_home(origin, name)))
}

pub fn Origins.forget_move(edit self, name: Str) {
  if @of(name) is some(origin) { _ = @homes.swap_remove(origin) }
}

pub fn Origins.forget_moves(edit self) { @homes.clear() }
