// What --domains adds: the project's results, and each domain's summary, grids and results.
import parallel
import printf
import system
import ./project { Project }
import ./results { Results }
import ./tally { Nets }

const most_domains = 50

pub const too_many_notice: Text = "over {most_domains} domains, so only the whole project is given"

pub data Domain { name: Text, summary: Text, nets: Nets, results: Results }

// `domains` is in byte order of name, and is empty if there are too many.
pub data Analysis { whole: Results, domains: List<Domain>, has_too_many: Bool }

// The results are worked out afresh from the readings, so no earlier edit can leave a trace.
pub fn Analysis.new(project: Project) -> Analysis {
  tally = project.tally
  whole = Results(tally.poles(:bedding), tally.poles(:joint), tally.joints)
  totals = project.domains()
  if totals.size > most_domains { return Analysis { whole, domains: [], has_too_many: true } }
  names = totals.keys().sorted_by(name => system.raw_name_bytes(name))
  domains = parallel.map(names, name => {
    nets = tally.nets_of(name)
    results = Results(tally.poles_in(name, :bedding), tally.poles_in(name, :joint), nets.joints)
    Domain { name, summary: totals[name].summary(), nets, results }
  })

  Analysis { whole, domains, has_too_many: false }
}

// What --once prints after its summary.
pub fn Analysis.lines(self) -> List<Text> {
  var lines = indented(@whole)
  for domain in @domains {
    lines.push(domain.heading())
    lines.append(indented(domain.results))
  }

  lines
}

pub fn Domain.heading(self) -> Text { "{printf.replace_control_chars(@name)}: {@summary}" }

fn indented(results: Results) -> List<Text> { results.lines().map(line => "  {line}") }
