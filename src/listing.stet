// Lists the assets folder as the game would see it, following the links that stay inside it.
import file_details
import io
import ./catalog { Asset, Catalog, Obstacle, Original }
import ./links

// Folders that all link to each other have more names than could ever be listed.
const max_folder_links = 3

const not_followed = "the link is absolute, leaves the assets or may not be followed"
const leads_back = "it leads back to a folder above it"

// `links` has the real path of every link, apart from any in a locked folder.
pub data Listing { catalog: Catalog, links: List<Text>, has_locked_folder: Bool }

// A folder to list. `prefix` goes before its entries' names, and `trail` has the real path of each
// folder on the way to it, ending with its own.
data Pending { prefix: Text, trail: List<Text>, link_count: Size }

type Found = file(Original) | folder(Pending) | unseen(Obstacle) | nothing

fn unseen(reason: Str, leaves_assets: Bool = false) -> Found {
  :unseen(Obstacle { reason, leaves_assets })
}

// What can't be seen into is listed as unseen, and only matters if a reference or a line of the
// plan could lead there.
pub fn list(top_path: Path, top: io.Folder) -> Listing {
  var assets = List<Asset>(), seen_links = Set<Text>(), has_locked_folder = false
  var pending: List<Pending> = [Pending { prefix: "", trail: [""], link_count: 0 }]
  while pending.pop() is some(folder) {
    entries = top.list_names(folder.real_path()) catch e {
      name = folder.prefix.strip_suffix("/") else fail e
      if e.reason is not :denied { fail e }
      assets.push(Asset { name, content: :unseen(Obstacle { reason: e.unquoted() }) })
      has_locked_folder = true
      continue
    }

    for entry in entries {
      name = folder.prefix + entry
      found = examine(top_path, top, folder, entry, edit seen_links) catch e {
        if e.reason is not :denied { fail e }
        unseen(e.unquoted())
      }

      match found {
        :file(original) => assets.push(Asset { name, content: :file(original) })
        :folder(inner) => pending.push(inner)
        :unseen(obstacle) => assets.push(Asset { name, content: :unseen(obstacle) })
        :nothing => {}
      }
    }
  }

  Listing { catalog: Catalog(assets), links: seen_links.keys(), has_locked_folder }
}

fn Pending.real_path(self) -> Str { @trail[@trail.size - 1] }

fn examine(
  top_path: Path,
  top: io.Folder,
  folder: Pending,
  entry: Str,
  edit seen_links: Set<Text>,
) -> Found {
  var path: Text = "{folder.real_path()}/{entry}".trim_prefix("/")
  var stat = top.stat(path) else return :nothing
  var link_count = folder.link_count
  if stat.kind is :link {
    seen_links.add(path)
    route = links.route(top_path, top, path)
    if route is :outside { return unseen(not_followed, leaves_assets: true) }
    if route is :to_top { return unseen(leads_back) }
    path = file_details.resolve_inside_text(top_path, path, :follow) catch e {
      return match e.reason {
        :missing | :not_folder => if is_dangling(top_path, path) {
          :nothing
        } else {
          fail top.error(path, :changed)
        }
        :denied => unseen(not_followed, leaves_assets: route is :unsure)
        :invalid => unseen("its links form a loop")
        else => fail e
      }
    }

    stat = top.stat(path) else return :nothing
    link_count += 1
  }

  if stat.kind is not :folder { return :file(Original { path, stat }) }
  if folder.trail.has(path) { return unseen(leads_back) }
  if link_count > max_folder_links {
    return unseen("it goes through more than {max_folder_links} links to folders")
  }

  :folder(Pending { prefix: "{folder.prefix}{entry}/", trail: folder.trail + [path], link_count })
}

// Resolving a link also gives :missing if the disk fails, and then its files would be lost
// silently.
fn is_dangling(top_path: Path, link: Str) -> Bool {
  io.stat(top_path.inside(link) else panic("a listed name is a plain path")) is none
}
