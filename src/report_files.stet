// Finds and reads the reports that the command line names.
import cli
import io
import ./history { Report }

// Each place is a report, or a folder with reports at any depth.
pub fn read(places: [cli.File]) -> List<Report> {
  var reports = List<Report>()
  for place in places {
    for path in paths_at(place.path()) {
      reports.push(Report { path: path.display(), contents: io.read(path) })
    }
  }

  reports
}

fn paths_at(place: Path) -> List<Path> {
  if not is_folder(place) { return [place] }

  var paths = List<Path>()
  for entry in io.walk(place, _ => true) {
    if entry.name.ends_with(".xml") and is_file(entry) { paths.push(entry.path) }
  }

  paths
}

// A broken link counts, so that a report that's missing on one worker is noticed.
fn is_file(entry: io.WalkEntry) -> Bool {
  entry.stat.kind is :file or (entry.stat.kind is :link and not is_folder(entry.path))
}

fn is_folder(path: Path) -> Bool { io.stat(path)?.kind == :folder }
