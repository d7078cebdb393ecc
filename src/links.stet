// Tells where a link is headed, without following it. The runtime refuses a link that leaves the
// assets, but doesn't give that as its reason, and prints advice that's meant for programmers.
import file_details
import io
import system

const max_links = 40  // as in Linux

pub type Route =
  | inside   // It may still dangle, loop or meet a locked folder.
  | to_top   // It ends at the assets folder itself.
  | outside  // It leaves the assets, even if it comes back.
  | unsure   // It's absolute, and may or may not begin with a name for the assets.

// `link` is a path below the top, with no other link in it.
pub fn route(top_path: Path, top: io.Folder, link: Str) -> Route {
  var here = steps_of(link), link_count = 0
  var ahead = here.split_off(here.size - 1)  // The next step is the last of these.
  while ahead.pop() is some(step) {
    if step == ".." {
      if here.pop() is none { return :outside }
      continue
    }

    here.push(step)
    path = here.join("/")
    kind = kind_at(top, path)
    if kind == :folder { continue }
    if kind != :link or link_count == max_links { return :inside }

    _ = here.pop()
    link_count += 1
    target = system.decode_file_name(file_details.link_target_in(top, path))
    var steps = steps_of(target)
    if target.starts_with("/") {
      here.clear()
      steps = below_top(top_path, steps)
        else return if may_be_below_top(top_path, steps) { :unsure } else { :outside }
    }

    ahead.append(steps.reversed())
  }

  if here.is_empty() { :to_top } else { :inside }
}

pub fn steps_of(path: Str) -> List<Text> {
  path.split('/').filter(step => step is not "" | ".").map(step => "{step}")
}

// A name that's too long is :invalid, and leads nowhere.
fn kind_at(top: io.Folder, path: Str) -> system.FileKind? {
  stat = top.stat(path) catch io.Error { reason: :denied | :invalid, .. } { none }
  stat?.kind
}

// An absolute path may begin with the assets' real path, or with the one on the command line.
fn below_top(top_path: Path, steps: [Text]) -> List<Text>? {
  for name in [io.real_path(top_path), top_path.display()] {
    if name.starts_with("/") and steps.strip_prefix(steps_of(name)) is some(rest) { return rest }
  }

  none
}

// If the command line's path is relative and goes through a link, the assets have one more absolute
// path. It begins with the working folder, which only the runtime may look at.
fn may_be_below_top(top_path: Path, steps: [Text]) -> Bool {
  given = steps_of(top_path.display())
  not top_path.display().starts_with("/")
    and "/{steps.join("/")}/".contains("/{given.join("/")}/")
    and (given.size > 1 or file_details.metadata(top_path, follow: false)?.kind == :link)
}
