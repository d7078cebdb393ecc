// Keeps an export from writing among the assets, through a link in them, or over them or the plan.
import cli
import file_details
import io
import system { Setting }
import ./inputs { Inputs }
import ./links { steps_of }
import ./listing { Listing }

// Reads an export's inputs, or returns none if it may not write to OUT. Most such places are
// refused before anything is read, but it takes the listing to know where the assets' links are.
pub fn inputs_if_safe(target: cli.File, plan_file: Path, assets: Path) -> Inputs? {
  out = target.path()
  if io.is_within(out, assets) or io.is_within(assets, out) or io.is_within(plan_file, out) {
    return none
  }

  given = inputs.read(plan_file, assets)
  if goes_through_link(target.setting(), assets, given.listing) { none } else { given }
}

// Only the assets and OUT may be read, and not the folders on the way to them. Asking about one of
// those is denied, which is an answer, but the runtime then prints advice that's meant for
// programmers. So a step of OUT is only asked about if it may well be a link in the assets.
pub fn goes_through_link(out: Setting, assets: Path, found: Listing) -> Bool {
  steps = out.split_settings("/").filter(step => step != "" and step != ".")
  names = steps_of(out)
  var folder: Setting = if out.starts_with("/") { "/" } else { "." }
  for index, step in steps {
    next = folder.join_path(step)
    if is_suspect(names, index, "{folder}", assets, found)
        and is_link_in(assets, "{folder}", "{next}") {
      return true
    }

    folder = next
  }

  false
}

// Whether OUT's step at this index, which is taken from `folder`, is worth asking about.
fn is_suspect(steps: [Text], index: Size, folder: Path, assets: Path, found: Listing) -> Bool {
  namesakes = found.links.filter(link => "/{link}".ends_with("/{steps[index]}"))
  if namesakes.any(link => spells_link(steps[..=index], assets, link)) { return true }

  // A folder that can't be listed may still be entered, so it could hold a link of any name.
  may_be_unlisted_link = found.has_locked_folder and steps[index] != ".."
  may_be_link = not namesakes.is_empty() or may_be_unlisted_link
  may_be_link and may_leave(folder, steps[index..])
}

// Whether these steps are one of the usual ways to name that link, whose path is below the assets.
fn spells_link(steps: [Text], assets: Path, link: Str) -> Bool {
  steps == steps_of(assets.display()) + steps_of(link)
    or steps.ends_with(steps_of(io.real_path(assets)).last_items(1) + steps_of(link))
}

// If the rest of OUT stays inside a folder of the assets, OUT is refused for being inside them.
fn may_leave(folder: Path, rest: [Text]) -> Bool {
  confined = folder.inside(rest.join("/")) else return true
  _ = io.stat(confined) catch io.Error { reason: :denied, .. } { return true }
  false
}

fn is_link_in(assets: Path, folder: Path, entry: Path) -> Bool {
  (file_details.metadata(entry, follow: false)?.kind == :link
      and io.is_within(folder, assets)) catch io.Error { reason: :denied, .. } {
    false
  }
}
