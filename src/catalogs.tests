// Helpers for tests that need a catalog but no disk.
import io
import system { FileTime }
import ./catalog { Asset, Catalog, Obstacle, Original }

// A name that ends in a slash is a folder that can't be read.
pub fn catalog_of(names: [Str]) -> Catalog {
  var assets = List<Asset>()
  for inode, name in names {
    stat = io.Stat { kind: :file, size: 0, modified: FileTime.from_seconds(0), device: 0, inode }
    assets.push(
      if name.strip_suffix("/") is some(folder) {
        Asset { name: folder, content: :unseen(Obstacle { reason: "permission denied" }) }
      } else {
        Asset { name, content: :file(Original { path: name, stat }) }
      }
    )
  }

  Catalog(assets)
}

// A few files for plans to cover. The name of one world begins with that of the other.
pub fn worlds() -> Catalog {
  catalog_of(["a b.lvl", "hero.psd", "w3/1.lvl", "w3/art/sky.psd", "w30/1.lvl"])
}
