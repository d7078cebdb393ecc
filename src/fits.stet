// Tells a string that's one name from one that may be several.
import ./finder { Finder }
import ./names
import ./scanner
import ./variables

// How a string or a word matches. That decides which of the words in it count as well.
pub table Fit | is_whole: Bool {
  unmatched   | false
  name        | true   // It's a file's name, or has no other word in it.
  pattern     | true   // It matches a file as a pattern. Only its plain words count.
  ambiguous   | false  // It matches, but a list of names could do that by accident.
}

// For a spelling that matches something. Anything at all could be inside an unseen place, so
// matching there says nothing about where a name ends.
pub fn fit_of(edit finder: Finder, spelling: Str, folder: Str) -> Fit {
  if scanner.is_word(spelling) and scanner.names_within(spelling).is_empty() { return :name }
  if undoes_other_words(edit finder, spelling) { return :ambiguous }
  if names.literal_readings(spelling, folder).any(pattern => finder.has_name_for(pattern)) {
    return :name
  }

  if names.readings(spelling, folder).any(pattern => finder.has_name_for(pattern)) {
    return :pattern
  }

  :ambiguous
}

// Read as one path, "sky.png, ../../art/hills.png" is art/hills.png, since a .. takes back the step
// "sky.png, ..". A step may hold several words if it isn't one word, or if a backslash begins a \n.
// But it's just a step if it's a folder's name, as in "old art/../sky.png".
fn undoes_other_words(edit finder: Finder, spelling: Str) -> Bool {
  names.normalize(spelling).undone.any(step => {
    may_be_several_words = not scanner.is_word(step) or spelling.has('\\')
    may_be_several_words and not is_folder_name(edit finder, step)
  })
}

// The catalog lists files and not folders, so this looks for a file below such a folder. That may
// be at any depth, since the step could have been taken from anywhere.
fn is_folder_name(edit finder: Finder, step: Str) -> Bool {
  finder.has_name_for(variables.parse("**/{step}/**"))
}
