// What's known of the project's files, and what a fresh look at one of them does to the grids.
import system { FsError }
import ./sphere { Circle }
import ./station { BadLine, Reading }
import ./tally { Tally }

pub type Problem = bad_lines(List<BadLine>) | unreadable(FsError) | unreadable_folder(FsError)

// What a look at one path found.
pub type Finding =
  | readings(List<Reading>)
  | problem(Problem)   // a file, which keeps its earlier readings
  | not_file(Problem)  // a link, a pipe or a device, which has none to keep
  | no_station

// Whether each domain gets grids and results of its own, as with --domains.
pub type Grouping = whole_project | by_domain

pub type Project {
  pub readonly tally: Tally,
  pub readonly problems: Map<Text, Problem>,
  pub readonly grouping: Grouping,
  // Joint sets are searched for with the default circle. If they're wanted and `tally` has another
  // circle, the joints are counted again here.
  joint_set_tally: Tally?,
}
  claim if @grouping is :by_domain {
    identical((@joint_set_tally else @tally).circle(), Circle(sphere.one_percent_radius))
  }
  claim if @joint_set_tally is some(joints) {
    every name: Text {
      identical(joints.stations.get(name), @tally.stations.get(name).map(all => joints_in(all)))
    }
  }

fn joints_in(readings: [Reading]) -> List<Reading> {
  readings.filter(reading => reading.kind == :joint)
}

// A domain with fewer readings can be counted in 2 ms, so it isn't worth 66 kB to keep its grids.
const large_domain = 500

pub fn Project.new(circle: Circle, grouping: Grouping = :whole_project) -> Project {
  claim identical(result.tally.circle(), circle)
  claim result.tally.stations.is_empty() and result.problems.is_empty()

  has_domains = grouping is :by_domain
  large_size = if has_domains { large_domain } else { none }
  usual = Circle(sphere.one_percent_radius)
  joint_set_tally = if has_domains and circle != usual { Tally(usual, large_size) } else { none }
  Project { tally: Tally(circle, large_size), problems: Map(), grouping, joint_set_tally }
}

// Where joint sets are searched for. It has each station's joints, counted with the default circle.
pub fn Project.tally_to_search(self) -> read Tally {
  if @joint_set_tally is some(joints) { joints } else { @tally }
}

// Returns whether this changed the station's readings or its problem.
pub fn Project.record(edit self, name: Str, finding: Finding) -> Bool {
  claim match finding {
    :readings(readings) => @tally.stations.get(name) == readings and not @problems.has(name)
    :problem(problem) => identical(@tally, old @tally) and @problems.get(name) == problem
    :not_file(problem) => not @tally.stations.has(name) and @problems.get(name) == problem
    :no_station => not @tally.stations.has(name) and not @problems.has(name)
  }

  // Nothing that happens to one file costs another station its readings.
  claim every other: Text {
    other == name or identical(@tally.stations.get(other), (old @tally).stations.get(other))
  }

  claim every other: Text {
    other == name or @problems.get(other) == (old @problems).get(other)
  }

  claim identical(@tally.circle(), (old @tally).circle())

  // The output is only written again after a true, so a false has to mean that nothing changed.
  claim result or identical(self, old self)
  claim result
    == (@tally.stations.get(name) != (old @tally).stations.get(name)
      or @problems.get(name) != (old @problems).get(name))

  match finding {
    :readings(readings) => {
      had_problem = @problems.swap_remove(name) is not none
      @set_readings(name, readings) or had_problem
    }
    :problem(problem) => @set_problem(name, problem)
    :not_file(problem) => {
      was_station = @tally.stations.has(name)
      @remove(name)
      @set_problem(name, problem) or was_station
    }
    :no_station => {
      was_known = @problems.swap_remove(name) is not none or @tally.stations.has(name)
      @remove(name)
      was_known
    }
  }
}

// Returns whether the problem is a new one.
inline fn Project.set_problem(edit self, name: Str, problem: Problem) -> Bool {
  is_new = @problems.get(name) != problem
  if is_new { @problems[name] = problem }
  is_new
}

// Returns whether they differ from the readings that the station had. Its problem, if any, stays.
pub fn Project.set_readings(edit self, name: Str, readings: List<Reading>) -> Bool {
  claim @tally.stations.get(name) == readings
  claim every other: Text {
    other == name or identical(@tally.stations.get(other), (old @tally).stations.get(other))
  }

  claim identical(@problems, old @problems)
  claim identical(@tally.circle(), (old @tally).circle())
  claim result == ((old @tally).stations.get(name) != readings)
  claim result or identical(self, old self)

  is_new = @tally.stations.get(name) != readings
  if is_new {
    @tally.put(name, readings)
    if edit @joint_set_tally is some(joints) { joints.put(name, joints_in(readings)) }
  }

  is_new
}

// Takes away a station's readings, which are counted under another name. Its problem, if any,
// stays.
pub fn Project.drop_readings(edit self, name: Str) {
  claim not @tally.stations.has(name)
  claim every other: Text {
    other == name or identical(@tally.stations.get(other), (old @tally).stations.get(other))
  }

  claim identical(@problems, old @problems)
  claim identical(@tally.circle(), (old @tally).circle())

  @remove(name)
}

inline fn Project.remove(edit self, name: Str) {
  @tally.remove(name)
  if edit @joint_set_tally is some(joints) { joints.remove(name) }
}

// There's a message for each bad line, and so there may be millions.
pub fn Problem.message_count(self) -> Int {
  if self is :bad_lines(lines) { lines.size } else { 1 }
}

// A bad line's is in the form that editors can jump to.
pub fn Problem.message(self, name: Str, at: Int) -> Text {
  require 0 <= at < @message_count()

  match self {
    :bad_lines(lines) => "{name}:{lines[at].number}: {lines[at].mistake.message}"
    :unreadable(reason) | :unreadable_folder(reason) => "{name}: can't be read: {reason}"
  }
}

pub fn Project.summary(self) -> Text {
  totals = Totals {
    stations: @tally.stations.size,
    beds: @tally.pole_count(:bedding),
    joints: @tally.pole_count(:joint),
    problems: @problems.size,
  }

  totals.summary()
}

// Each domain that has a station or a problem.
pub fn Project.domains(self) -> Map<Text, Totals> {
  claim every name, _ in @tally.stations { result.has(tally.domain_of(name)) }

  var domains = Map<Text, Totals>()
  for name, readings in @tally.stations {
    edit totals = domains.get_or_insert(tally.domain_of(name), Totals {})
    totals.stations += 1
    totals.beds += readings.count(reading => reading.kind == :bedding)
    totals.joints += readings.count(reading => reading.kind == :joint)
  }

  for name, problem in @problems {
    // A folder is in the same domain as its files.
    path: Text = if problem is :unreadable_folder(_) { "{name}/" } else { name }
    domains.get_or_insert(tally.domain_of(path), Totals {}).problems += 1
  }

  domains
}

pub data Totals { stations: Int = 0, beds: Int = 0, joints: Int = 0, problems: Int = 0 }

pub fn Totals.summary(self) -> Text {
  stations = @stations.with_noun("station", "stations")
  beds = @beds.with_noun("bedding pole", "bedding poles")
  joints = @joints.with_noun("joint pole", "joint poles")
  var summary = "{stations}, {beds}, {joints}"
  if @problems > 0 {
    summary.add(", {@problems.with_noun("file needs", "files need")} attention")
  }

  summary
}
