// Decides which of the names in a file get a warning. Nothing here changes what's shipped.
import ./catalog { Catalog }
import ./joins { Joined }
import ./names
import ./scanner

pub table Concern | message: Str {
  unmatched       | "matches no file"                 // It looks like an asset's name, though.
  only_extension  | "is known only by its extension"  // The rest of the join may have been lost.
}

pub data Warning { file: Size, line: Size, spelling: Text, concern: Concern }

pub type Warner {
  extensions: Set<Text>,  // those that the assets have
  top_folders: Set<Text>,
  file: Size = 0,
  line: Size = 0,
  warned: Set<Text> = Set(),   // the names in this file that have had their one warning
  excused: Set<Text> = Set(),  // the words on this line that are only pieces of another name
  pub readonly warnings: List<Warning> = [],
}

pub fn Warner.new(catalog: Catalog) -> Warner {
  var extensions = Set<Text>(), top_folders = Set<Text>()
  for asset in catalog.assets {
    if extension_of(asset.name) is some(extension) { extensions.add(extension) }
    if top_folder_of(asset.name) is some(folder) { top_folders.add(folder) }
  }

  Warner { extensions, top_folders }
}

pub fn Warner.begin_file(edit self, file: Size) {
  @file = file
  @warned = Set()
}

// A line's joins have to be checked before its words, since they excuse some of those.
pub fn Warner.begin_line(edit self, line: Size) {
  @line = line
  @excused = Set()
}

// `matched` has those of the join's names that match something.
pub fn Warner.check_matched_join(edit self, join: Joined, matched: [Text]) {
  for name in matched {
    if names.has_only_extension(name) { @warn(name, :only_extension) }
  }

  @excuse_pieces(join, matched)
}

// The whole name gets the warning, in place of its pieces.
pub fn Warner.check_unmatched_join(edit self, join: Joined) {
  if not @looks_like_asset(join.spelling) { return }
  @excuse_pieces(join, [join.spelling])
  @warn(join.spelling, :unmatched)
}

// Excuses the words in a join's strings that are pieces of these names.
fn Warner.excuse_pieces(edit self, join: Joined, wholes: [Text]) {
  @excused.extend(join.words().filter(word => wholes.any(whole => whole.contains(word))))
}

// For a string or a word that matches something, though it may be a list of names.
pub fn Warner.excuse_ambiguous(edit self, spelling: Str) {
  @excused.add(spelling)
  if not has_several_extensions(spelling) { @excused.extend(scanner.names_in(spelling)) }
}

// For a word that isn't a whole name. It gets one warning if nothing in it is accounted for, and
// otherwise each of its parts that matches nothing may get its own.
pub fn Warner.check_word(edit self, word: Str, unmatched_parts: [Str], has_matched_part: Bool) {
  is_accounted_for =
    has_matched_part or @excused.has(word) or unmatched_parts.any(part => @excused.has(part))
  if not is_accounted_for and @looks_like_asset(word) {
    @warn(word, :unmatched)
    return
  }

  for part in unmatched_parts {
    if not @excused.has(part) and @looks_like_asset(part) { @warn(part, :unmatched) }
  }
}

fn Warner.warn(edit self, spelling: Str, concern: Concern) {
  if @warned.has(spelling) { return }
  @warned.add(spelling)
  @warnings.push(Warning { file: @file, line: @line, spelling, concern })
}

// A quoted string of several words doesn't count, since each of its words is tried too.
fn Warner.looks_like_asset(self, spelling: Str) -> Bool {
  is_url = spelling.starts_with("//")
  has_known_part = (top_folder_of(spelling) is some(folder) and @top_folders.has(folder))
    or (not is_url and extension_of(spelling) is some(extension) and @extensions.has(extension))
  has_known_part and scanner.is_word(spelling)
}

// Tells "music/a.ogg, gone.png" from "music/main theme.ogg", whose words deserve no warning.
fn has_several_extensions(spelling: Str) -> Bool {
  words = scanner.names_in(spelling).filter(word => scanner.names_within(word).is_empty())
  words.count(word => extension_of(word) is not none) > 1
}

// These two ignore case, to notice a name that would only work on Windows.
fn extension_of(name: Str) -> Text? {
  extension = try name.cut_last('.').1
  if extension.bytes.any(byte => byte.is_letter()) { extension.lower_ascii() } else { none }
}

fn top_folder_of(name: Str) -> Text? {
  (folder, some(_)) = name.trim_prefix("/").trim_prefix("/").cut('/') else return none
  folder.lower_ascii()
}
