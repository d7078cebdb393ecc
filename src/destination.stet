// Tells whether OUT is spelled through a link in the assets.
//
// Only the assets and OUT may be read, and not the folders on the way to them. Asking about one of
// those is denied, which is an answer, but the runtime then prints advice that's meant for
// programmers. So a step of OUT is only asked about if it may well be such a link.
import file_details
import io
import system { Setting }
import ./links { steps_of }
import ./listing { Listing }

pub fn goes_through_link(out: Setting, assets: Path, found: Listing) -> Bool {
  steps = out.split_settings("/").filter(step => step != "" and step != ".")
  names = steps_of(out)
  var folder: Setting = if out.starts_with("/") { "/" } else { "." }
  for index, step in steps {
    namesakes = found.links.filter(link => "/{link}".ends_with("/{names[index]}"))
    is_suspect = (not namesakes.is_empty() or (found.has_locked_folder and step != ".."))
      and (namesakes.any(link => spells_link(names[..=index], assets, link))
        or may_leave("{folder}", names[index..]))

    next = folder.join_path(step)
    if is_suspect and is_link_in(assets, "{folder}", "{next}") { return true }
    folder = next
  }

  false
}

// Whether these steps are one of the usual ways to name that link, whose path is below the assets.
fn spells_link(steps: [Text], assets: Path, link: Str) -> Bool {
  steps == steps_of(assets.display()) + steps_of(link)
    or steps.ends_with(steps_of(io.real_path(assets)).last_items(1) + steps_of(link))
}

// If the rest of OUT stays inside a folder of the assets, OUT is refused for being inside them.
fn may_leave(folder: Path, rest: [Text]) -> Bool {
  confined = folder.inside(rest.join("/")) else return true
  _ = io.stat(confined) catch io.Error { reason: :denied, .. } { return true }
  false
}

fn is_link_in(assets: Path, folder: Path, entry: Path) -> Bool {
  (file_details.metadata(entry, follow: false)?.kind == :link
      and io.is_within(folder, assets)) catch io.Error { reason: :denied, .. } {
    false
  }
}
