import ./model { FieldReading }

type Name = a | b | c
type Step = put(Name, Readings) | remove(Name)
type Readings = List<FieldReading> where it.size <= 3
type Steps = List<Step> where it.size <= 8

test "after any edits, both grids equal a plain recount" (steps: Steps) {
  var tally = Tally(Circle(10.0)), files: [List<Reading>; 3] = [[], [], []]
  for step in steps {
    match step {
      :put(name, readings) => {
        files[Int(name)] = readings.map(each => each.reading())
        tally.put(name.name, files[Int(name)])
      }
      :remove(name) => {
        files[Int(name)] = []
        tally.remove(name.name)
      }
    }
  }

  current = files[0] + files[1] + files[2]
  expect tally.bedding.counts == model.recount(current, :bedding, 10.0)
  expect tally.joints.counts == model.recount(current, :joint, 10.0)
  expect tally.pole_count(:bedding) + tally.pole_count(:joint) == current.size
}

test "a station that comes and goes leaves another's equal readings alone" (reading: Reading) {
  var tally = Tally(Circle(10.0))
  tally.put("a", [reading])
  before = (tally.bedding.counts, tally.joints.counts)
  put_then_remove(edit tally, "b", [reading, reading])
  expect (tally.bedding.counts, tally.joints.counts) == before
}
