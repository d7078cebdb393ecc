// Writes the demo's folder.
import file_details
import file_trees { TreeWriter }
import io
import system
import ./assets
import ./blind_spots { forbids_link_out }
import ./catalog { Catalog, are_one_file }
import ./forbids { is_forbidden }
import ./survey { Survey }
import ./swaps { is_source, is_swapped }

// Copies the cargo into a new folder, which is built aside, synced and then renamed into place.
// Returns false, and writes nothing, if the survey found a reason to stop.
pub fn ship(survey: Survey, top: io.Folder, out: Path, may_replace: Bool) -> Bool {
  // An export is only refused for a name that was reached, and would hold a file that's forbidden
  // or couldn't be read, or for a forbidden link that leaves the assets.
  claim if succeeds and not result {
    forbids_link_out(survey.plan, survey.catalog) or any file in 0..survey.catalog.assets.size {
      survey.reach.has(file) and (survey.holds_forbidden(file) or survey.unreadable.has(file))
    }
  }

  claim if succeeds and result { copy_all returned _ and file_trees.save_tree_with returned _ }

  // It only writes as one whole tree, which only takes another's place on request.
  claim never uses files except [files.read, file_trees.save_tree_with, TreeWriter.add_file]
  claim file_trees.save_tree_with.calls.size <= 1
  claim before file_trees.save_tree_with(to, options, _) {
    to == out and options.replace_target == may_replace and options.durable
  }

  // Nothing is written once a name that would hold a forbidden file has been reached.
  claim before file_trees.save_tree_with(_, _, _) {
    every file in 0..survey.catalog.assets.size {
      not (survey.reach.has(file) and survey.holds_forbidden(file))
    }
  }

  // Nor is anything written once something that can't be read has been reached.
  claim before file_trees.save_tree_with(_, _, _) {
    every file in 0..survey.catalog.assets.size {
      not (survey.reach.has(file) and survey.unreadable.has(file))
    }
  }

  // Nor if a `forbid` line covers a link that leaves the assets, whatever was reached.
  claim before file_trees.save_tree_with(_, _, _) {
    not forbids_link_out(survey.plan, survey.catalog)
  }

  // A name is only written if it was reached, and what's copied there is never forbidden.
  claim before copy_asset(_, _, catalog, file, source) {
    catalog == survey.catalog
      and file < survey.catalog.assets.size
      and survey.reach.has(file)
      and source < survey.catalog.assets.size
      and not is_forbidden(survey.plan, survey.catalog, survey.catalog.assets[source])
  }

  // A swapped name gets the stand-in that its own line names, and any other gets its own file.
  claim before copy_asset(_, _, _, file, source) {
    is_source(survey.plan.swaps, survey.catalog, file, source)
  }

  // A swapped name never gets the real file, by any of that file's names.
  claim before copy_asset(_, _, _, file, source) {
    if is_swapped(survey.plan.swaps, survey.catalog, file) {
      file < survey.catalog.assets.size
        and source < survey.catalog.assets.size
        and not are_one_file(survey.catalog.assets[file], survey.catalog.assets[source])
    }
  }

  // Every file that was reached is among those to copy.
  claim before copy_all(_, _, _, files) {
    every file in 0..survey.catalog.assets.size {
      if survey.reach.has(file) { files.has(file) }
    }
  }

  cargo = survey.cargo() else return false
  file_trees.save_tree_with(out, tree_options(may_replace), (edit tree) => {
    copy_all(edit tree, top, survey, cargo)
  })

  true
}

// The library's limits are meant for strangers' archives, and these are the user's own files.
fn tree_options(may_replace: Bool) -> system.TreeOptions {
  system.TreeOptions {
    max_total_bytes: Size.largest(),
    max_entries: Size.largest(),
    max_name_bytes: Size.largest(),
    max_depth: Size.largest(),
    allow_control_chars: true,
    mode: 0o666,
    allow_executable: true,
    allow_empty_target: true,
    replace_target: may_replace,
  }
}

fn copy_all(edit tree: TreeWriter, top: io.Folder, survey: Survey, files: [Size]) {
  // No file is skipped, and no failure is passed over.
  claim if succeeds {
    every wanted in files { copy_asset(file: wanted) returned _ }
  }

  for file in files {
    copy_asset(edit tree, top, survey.catalog, file, survey.source_of(file))
  }
}

fn copy_asset(edit tree: TreeWriter, top: io.Folder, catalog: Catalog, file: Size, source: Size) {
  // The file is added under its own name, from what was listed under the source's name.
  claim if succeeds { TreeWriter.add_file returned _ }
  claim before TreeWriter.add_file(_, name, _, _) {
    file < catalog.assets.size and name == catalog.assets[file].name
  }

  claim before assets.with_file(_, listed, _) {
    source < catalog.assets.size and catalog.assets[source].content == :file(listed)
  }

  content = catalog.assets[source].content
  :file(original) = content else panic("reaching an unseen place stops the export")
  assets.with_file(top, original, opened => {
    mode = file_details.metadata_of(opened).mode
    tree.add_file(catalog.name_of(file), mode, add => opened.read_with(add))
  })
}
