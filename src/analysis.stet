// What --domains adds: the project's results, and each domain's summary, grids and results.
import parallel
import printf
import system
import ./nodes
import ./project { Project }
import ./results { Results }
import ./tally { Nets, Tally }

const most_domains = 50

pub const too_many_notice: Text = "over {most_domains} domains, so only the whole project is given"

pub data Domain { name: Text, summary: Text, nets: Nets, results: Results }

// `domains` is in byte order of name, and is empty if there are too many.
pub data Analysis { whole: Results, domains: List<Domain>, has_too_many: Bool }

// The results are worked out afresh from the readings, so no earlier edit can leave a trace.
pub fn Analysis.new(project: Project) -> Analysis {
  proved require project.grouping is :by_domain

  claim every domain in result.domains {
    domain.nets.is_recount(project.tally.stations, domain.name, project.tally.circle())
  }

  // No reading is left out of the domains, or is in two of them.
  claim result.has_too_many
    or every at in 0..nodes.all.size { add_up(result.domains, project.tally, at) }

  claim result.has_too_many == (project.domains().size > 50)

  counted = project.tally
  searched = project.tally_to_search()
  whole = Results(counted.poles(:bedding), searched.poles(:joint), searched.joints)
  totals = project.domains()
  if totals.size > most_domains { return Analysis { whole, domains: [], has_too_many: true } }
  names = totals.keys().sorted_by(name => system.raw_name_bytes(name))
  domains = parallel.map(names, name => {
    Domain {
      name,
      summary: totals[name].summary(),
      nets: counted.nets_of(name),
      results: results_of(project, name),
    }
  })

  prove every name, _ in counted.stations {
    names.count(each => each == tally.domain_of(name)) == 1
  }

  prove domains.map(domain => domain.name) == names
  prove every domain in domains {
    domain.nets.is_recount(counted.stations, domain.name, counted.circle())
  }

  prove every at in 0..nodes.all.size { add_up(domains, counted, at) } by {
    recounts_add_up(domains, names, counted, at)
  }

  Analysis { whole, domains, has_too_many: false }
}

fn results_of(project: Project, domain: Str) -> Results {
  proved require project.grouping is :by_domain

  searched = project.tally_to_search()
  beds = project.tally.poles_in(domain, :bedding)
  Results(beds, searched.poles_in(domain, :joint), searched.nets_of(domain).joints)
}

spec fn add_up(domains: [Domain], whole: Tally, at: Int) -> Bool {
  domains.sum(domain => domain.nets.bedding.counts[at]) == whole.bedding.counts[at]
    and domains.sum(domain => domain.nets.joints.counts[at]) == whole.joints.counts[at]
}

proof fn recounts_add_up(domains: [Domain], names: [Text], whole: Tally, at: Int) {
  require 0 <= at < nodes.all.size, domains.map(domain => domain.name) == names
  require every name, _ in whole.stations {
    names.count(each => each == tally.domain_of(name)) == 1
  }

  require every domain in domains {
    domain.nets.is_recount(whole.stations, domain.name, whole.circle())
  }

  claim add_up(domains, whole, at)

  tally.domains_add_up(whole, names, at)

  // Each domain's count of bedding is its recount.
  sum_same(
    domains,
    domain => domain.nets.bedding.counts[at],
    domain => tally.recount_in(whole.stations, domain.name, :bedding, whole.circle(), at),
  )

  // So is its count of joints.
  sum_same(
    domains,
    domain => domain.nets.joints.counts[at],
    domain => tally.recount_in(whole.stations, domain.name, :joint, whole.circle(), at),
  )
}

// What --once prints after its summary.
pub fn Analysis.lines(self) -> List<Text> {
  var lines = indented(@whole)
  for domain in @domains {
    lines.push(domain.heading())
    lines.append(indented(domain.results))
  }

  lines
}

pub fn Domain.heading(self) -> Text { "{printf.replace_control_chars(@name)}: {@summary}" }

fn indented(results: Results) -> List<Text> { results.lines().map(line => "  {line}") }
