// Finds and reads the reports that the command line names.
import cli
import file_details
import io
import system
import ./history { Report }
import ./links { Links }

// A link in a folder of reports that leads out of that folder.
pub data LinkOut { path: Text }

pub fn LinkOut.message(self) -> Text {
  "\"{@path}\": this link leads out of its folder of reports, so remove it and give its target "
    + "its own --reports"
}

// Each place is a report, or a folder with reports at any depth.
pub fn read(places: [cli.File]) -> List<Report> {
  var reports = List<Report>()
  for place in places {
    for path in paths_at(place.path()) {
      reports.push(Report { path: path.display(), contents: io.read(path) })
    }
  }

  reports
}

fn paths_at(place: Path) -> List<Path> {
  if not is_folder(place) { return [place] }

  entries = io.walk(place, _ => true)
  refuse_links_out(place, entries.filter(entry => entry.stat.kind is :link))
  var paths = List<Path>()
  for entry in entries {
    if entry.name.ends_with(".xml") and is_file(entry) { paths.push(entry.path) }
  }

  paths
}

fn refuse_links_out(folder: Path, found: [io.WalkEntry]) {
  if found.is_empty() { return }

  var known = Links { targets: Map(), full_paths: [io.real_path(folder)] }
  if folder.display().starts_with("/") { known.full_paths.push(folder.display()) }
  for link in found {
    known.targets[link.name] = system.decode_file_name(file_details.link_target(link.path))
  }

  if found.first_where(link => known.leads_out(link.name)) is some(link) {
    fail LinkOut { path: link.path.display() }
  }
}

// A broken link counts, so that a report that's missing on one worker is noticed.
fn is_file(entry: io.WalkEntry) -> Bool {
  entry.stat.kind is :file or (entry.stat.kind is :link and not is_folder(entry.path))
}

fn is_folder(path: Path) -> Bool { io.stat(path)?.kind == :folder }
