// The tests in scenes/ run the real main on a simulated machine, and have a file for each subject.
import server/scenarios

pub fn with_files(files: [(Str, [u8])], scene: fn()) {
  scenarios.run(main, autostart: false, files: files, scene)
}
