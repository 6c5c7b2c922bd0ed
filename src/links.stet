// Works out where a folder's symbolic links lead from their text alone. If the runtime were asked
// to follow one out of the folder, it would print advice that's meant for this program's author.

// Linux gives up after this many links in one path, as it must if they go in a circle.
const max_hops = 40

pub data Links {
  targets: Map<Text, Text>,  // Each link's target, by the link's path below the folder.
  full_paths: List<Text>,    // The folder's own, which an absolute target may start with.
}

// True if following the link leaves the folder at any step, even if a later one comes back.
pub fn Links.leads_out(self, link: Str) -> Bool {
  var place = List<Text>(), steps_left = steps_of(link).reversed(), hops = 0
  while steps_left.pop() is some(step) {
    if step == ".." {
      if place.pop() is none { return true }
      continue
    }

    place.push(step)
    target = @targets.get(place.join("/")) else continue
    _ = place.pop()
    hops += 1
    if hops > max_hops { return false }

    var steps = steps_of(target)
    if target.starts_with("/") {
      top = @full_paths.map(path => steps_of(path)).first_where(each => steps.starts_with(each))
        else return true
      steps.remove_range(0, top.size)
      place.clear()
    }

    steps_left.append(steps.reversed())
  }

  false
}

fn steps_of(path: Str) -> List<Text> {
  path.split('/').filter(step => step != "" and step != ".").map(step => Text(step))
}
