// The command line, and what it asks for.
import cli
import ./project { Grouping }
import ./sphere { Circle, Radius }

// Keeps density grids of the poles in a mapping project's station files.
pub data Options {
  project: cli.File,  // the folder of station files
  out: cli.File,      // the folder to write to
  radius: Radius?,    // of the counting circle, which otherwise covers 1% of the net
  once: Bool,         // count the files and exit, without watching them
  domains: Bool,      // also give each top folder its own nets, fold axis and joint sets
  readings: Bool,     // also list every counted reading in readings.txt
}

pub Options is cli.Cli {
  project as "PROJECT", out as "--out FOLDER", radius as "--radius DEGREES"
}

pub fn Options.circle(self) -> Circle { Circle(@radius else sphere.one_percent_radius) }

pub fn Options.grouping(self) -> Grouping {
  if @domains { :by_domain } else { :whole_project }
}
