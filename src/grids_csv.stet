// The layout of grids.csv: a row for each node, with the project's counts and then each domain's.
import csv
import system
import ./analysis { Domain }
import ./nodes
import ./tally { Tally }

pub fn text(tally: Tally, domains: [Domain]) -> Text {
  var header = csv.Writer.for_programs(',', line_ending: :lf)
  for title in ["trend", "plunge", "bedding", "joints"] { header.write_cell(title) }
  for domain in domains {
    name = system.raw_name_bytes(domain.name).utf8_lossy()
    header.write_cell("{name} bedding")
    header.write_cell("{name} joints")
  }

  var rows = header.take_text()
  for at, node in nodes.all {
    rows.add("{node.trend},{node.plunge},{tally.bedding.counts[at]},{tally.joints.counts[at]}")
    for domain in domains {
      rows.add(",{domain.nets.bedding.counts[at]},{domain.nets.joints.counts[at]}")
    }

    rows.push('\n')
  }

  rows
}
