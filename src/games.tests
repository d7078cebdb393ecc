// A small game for generated tests, and a plain model of what names mean in it. The model goes a
// folder at a time, by tables that were worked out by hand, and shares no code with the program.

// These are in sorted order. Many have the same name in another folder, or nearly so.
pub table Level | path: Str {
  top_1         | "1.lvl"
  a_1           | "a/1.lvl"
  a_12          | "a/12.lvl"
  a_deep_1      | "a/deep/1.lvl"
  a_deep_boss   | "a/deep/boss.lvl"
  top_a1        | "a1.lvl"
  ab_1          | "ab/1.lvl"
  b_a_1         | "b/a/1.lvl"
  b_bonus       | "b/bonus stage.lvl"
  b_boss        | "b/boss.lvl"
  b_picture     | "b/boss.png"
}

const folders: List<Text> = ["a", "ab", "b", "deep"]
const numbered: List<Text> = ["1.lvl", "12.lvl"]
const levels: List<Text> = numbered + ["a1.lvl", "bonus stage.lvl", "boss.lvl"]
const everything: List<Text> = levels + folders + ["boss.png"]

// One of these folders' names, and then any number of others if `goes_deeper`.
table Folder | text: Str | means: List<Text> | goes_deeper: Bool | has_letter: Bool {
  a          | "a"       | ["a"]             | false             | true
  b          | "b"       | ["b"]             | false             | true
  deep       | "deep"    | ["deep"]          | false             | true
  variable   | `{world}` | folders           | false             | false
  a_star     | "a*"      | ["a", "ab"]       | false             | true
  a_stars    | "a**"     | ["a", "ab"]       | true              | true
  stars      | "**"      | folders           | true              | false
}

// Any number of folders if `is_deep`, and then one of these names.
pub table Last | text: Str         | means: List<Text>        | is_deep: Bool | has_letter: Bool {
  one          | "1.lvl"           | ["1.lvl"]                | false         | true
  boss         | "boss.lvl"        | ["boss.lvl"]             | false         | true
  bonus        | "bonus stage.lvl" | ["bonus stage.lvl"]      | false         | true
  number       | "%d.lvl"          | numbered                 | false         | true
  any_level    | "*.lvl"           | levels                   | false         | true
  any_boss     | "boss.$kind"      | ["boss.lvl", "boss.png"] | false         | true
  deep_level   | "**.lvl"          | levels                   | true          | true
  stars        | "**"              | everything               | true          | false
  a            | "a"               | ["a"]                    | false         | true
  deep         | "deep"            | ["deep"]                 | false         | true
}

type Folders = List<Folder> where it.size <= 2
pub data Name { folders: Folders, last: Last }

pub fn all_names() -> List<Name> {
  var ways: List<Folders> = [[]]
  for first in Folder.all {
    ways.push([first])
    for second in Folder.all { ways.push([first, second]) }
  }

  ways.flat_map(way => Last.all.map(last => Name { folders: way, last }))
}

pub fn Name.text(self) -> Text {
  @folders.map(folder => "{folder.text}/").join("") + @last.text
}

fn means(way: [Folder], last: Last, steps: [Str]) -> Bool {
  if steps.is_empty() { return false }
  first = way.first()
    else return last.means.has(steps[steps.size - 1]) and (last.is_deep or steps.size == 1)

  if first is :stars and means(way[1..], last, steps) { return true }
  most = if first.goes_deeper { steps.size } else { 1 }
  for count in 1..=most {
    if first.means.has(steps[0]) and means(way[1..], last, steps[count..]) { return true }
  }

  false
}

// As a line of the plan, a name covers a file or any folder above it.
pub fn Name.covers(self, level: Level) -> Bool {
  steps = level.path.split('/').list()
  for count in 1..=steps.size {
    if means(@folders, @last, steps[..count]) { return true }
  }

  false
}

pub table Climb | text: Str | count: Size {
  stay          | ""        | 0
  here          | "./"      | 0
  up            | "../"     | 1
  up_twice      | "../../"  | 2
}

pub type Style = bare | quoted | backslashes

// A name as it's written in a level.
pub data Mention { climb: Climb, name: Name, style: Style }

pub fn Mention.spelling(self) -> Text {
  text = @climb.text + @name.text()
  if @style is :backslashes { text.replace("/", `\`) } else { text }
}

pub fn Mention.text(self) -> Text {
  if @style is :quoted or @name.last is :bonus { "\"{@spelling()}\"" } else { @spelling() }
}

// It's read from the top, and from its own level's folder. A variable that begins it may be a dot.
pub fn Mention.leads(self, from: Level, to: Level) -> Bool {
  if not @name.last.has_letter and not @name.folders.any(folder => folder.has_letter) {
    return false
  }

  if @climb is :stay and @name.folders.first() == :variable {
    rest = Name { folders: @name.folders[1..], last: @name.last }
    if (Mention { ..self, climb: :here, name: rest }).leads(from, to) { return true }
  }

  steps = to.path.split('/').list()
  if @climb.count == 0 and means(@name.folders, @name.last, steps) { return true }

  own_steps = from.path.split('/').list()
  depth = own_steps.size - 1 - @climb.count
  depth >= 0
    and steps.first_items(depth) == own_steps[..depth]
    and means(@name.folders, @name.last, steps[depth..])
}

// A line of the plan names one file exactly, or else is any name.
pub type Line = file(Level) | name(Name)

pub fn Line.text(self) -> Text {
  match self {
    :file(level) => level.path
    :name(name) => name.text()
  }
}

pub fn Line.covers(self, level: Level) -> Bool {
  match self {
    :file(named) => named == level
    :name(name) => name.covers(level)
  }
}

pub fn Line.covers_any(self) -> Bool { Level.all.any(level => @covers(level)) }

type Lines = List<Line> where it.size <= 2

pub data Shut { from: Line, to: Line }

pub fn Shut.covers_any(self) -> Bool { @from.covers_any() and @to.covers_any() }

pub fn Shut.covers(self, from: Level, to: Level) -> Bool { @from.covers(from) and @to.covers(to) }

type Shuts = List<Shut> where it.size <= 6

pub data Swap { name: Level, stand_in: Level }

type Swaps = List<Swap> where it.size <= 6

// Every level has a few mentions, each on a line of its own.
pub data Game {
  starts: Lines,
  forbids: Lines,
  shuts: Shuts,
  swaps: Swaps,
  mentions: [[Mention; 3]; 11],
}

// The `shut` lines come first, so each one's number is its place among them. The swaps are next.
pub fn Game.plan(self) -> Text {
  (
    @shuts.map(shut => "shut {shut.from.text()} -> {shut.to.text()}\n")
      + @swaps.map(swap => "swap {swap.name.path} <- {swap.stand_in.path}\n")
      + @starts.map(line => "start {line.text()}\n")
      + @forbids.map(line => "forbid {line.text()}\n")
  ).join("")
}

// The picture is binary, so the names in it don't count. The bosses are only padded with zeros.
pub fn Game.contents(self, level: Level) -> Text {
  lines = @mentions[Int(level)].map(mention => mention.text()).join("\n")
  match level {
    :b_picture => "{lines}\n\0end\0"
    :b_boss | :a_deep_boss => "{lines}\0\0"
    else => "{lines}\n"
  }
}

pub fn Game.stand_in(self, level: Level) -> Level? {
  @swaps.first_where(swap => swap.name == level)?.stand_in
}

// The level whose contents the demo has at this one's name.
pub fn Game.held_at(self, level: Level) -> Level { @stand_in(level) else level }

// The swaps that are left without those of a level for itself, and then each name's later ones.
pub fn Game.valid_swaps(self) -> Swaps {
  var kept: Swaps = []
  for swap in @swaps {
    if swap.name == swap.stand_in { continue }
    if not kept.any(earlier => earlier.name == swap.name) { kept.push(swap) }
  }

  kept
}

// The numbers of the `swap` lines whose names aren't reached.
pub fn Game.unused_swaps(self) -> List<Int> {
  distances = @distances()
  var lines = List<Int>()
  for index, swap in @swaps {
    if not distances.has(swap.name) { lines.push(@shuts.size + index + 1) }
  }

  lines
}

fn Game.mentions_at(self, level: Level) -> [Mention] { @mentions[Int(@held_at(level))] }

pub fn Game.leads(self, from: Level, index: Size, to: Level) -> Bool {
  @held_at(from) is not :b_picture and @mentions_at(from)[index].leads(from, to)
}

// Every door, whether it's open or shut, in order of the first level and then the second.
pub fn Game.doors(self) -> List<(Level, Level)> {
  Level.all.flat_map(from => {
    Level.all.filter(to => [0, 1, 2].any(index => @leads(from, index, to))).map(to => (from, to))
  })
}

fn Game.is_open(self, from: Level, to: Level) -> Bool {
  not @shuts.any(shut => shut.covers(from, to))
}

// Few drawn lines are in the way of anything, so this shuts one of the doors that a reached level
// has.
pub fn Game.shut_a_door(edit self, pick: u8) {
  distances = @distances()
  doors = @doors().filter(door => distances.has(door.0))
  if doors.is_empty() or @shuts.size == 6 { return }
  (from, to) = doors[pick % doors.size]
  @shuts.push(Shut { from: :file(from), to: :file(to) })
}

// The numbers of the `shut` lines that cover no door of a reached level.
pub fn Game.idle_lines(self) -> List<Int> {
  distances = @distances()
  doors = @doors().filter(door => distances.has(door.0))
  var lines = List<Int>()
  for index, shut in @shuts {
    if not doors.any(door => shut.covers(door.0, door.1)) { lines.push(index + 1) }
  }

  lines
}

// Each door from a reached level to one that isn't, by the first mention that could match it.
pub fn Game.dead_ends(self) -> List<Text> {
  distances = @distances()
  @doors().filter(door => distances.has(door.0) and not distances.has(door.1)).map(((from, to)) => {
    index = [0, 1, 2].find_where(at => @leads(from, at, to)) else panic("a door has a mention")
    "{from.path}:{index + 1}: \"{@mentions_at(from)[index].spelling()}\" -> {to.path}"
  })
}

pub fn Game.holds_forbidden(self, level: Level) -> Bool {
  @forbids.any(line => line.covers(@held_at(level)))
}

// The fewest open doors that lead from a start to each level that they can lead to.
pub fn Game.distances(self) -> Map<Level, Int> {
  var distances = Map<Level, Int>()
  for level in Level.all {
    if @starts.any(line => line.covers(level)) { distances[level] = 0 }
  }

  for distance in 0..Level.all.size {
    for from in Level.all.filter(level => distances.get(level) == distance) {
      for to in Level.all.filter(level => @is_open(from, level)) {
        for index in 0..3 {
          if @leads(from, index, to) { _ = distances.get_or_insert(to, distance + 1) }
        }
      }
    }
  }

  distances
}

// Whether these printed lines are a real chain from a start, and as short as any.
pub fn Game.is_shortest_chain(self, lines: [Text], to: Level) -> Bool {
  @distances().get(to) == lines.size - 1
    and @is_chain(lines, to)
    and not lines.any(line => line.contains("(shut by"))
}

pub fn Game.opened(self) -> Game { Game { ..self, shuts: [] } }

// The same, for a chain that may go through shut doors.
pub fn Game.is_shortest_opened_chain(self, lines: [Text], to: Level) -> Bool {
  @opened().distances().get(to) == lines.size - 1 and @is_chain(lines, to)
}

// Each shut door has to be marked with the first line that shuts it.
fn Game.is_chain(self, lines: [Text], to: Level) -> Bool {
  if lines.size == 1 {
    return lines[0] == "  start at {to.path}" and @starts.any(line => line.covers(to))
  }

  for from in Level.all {
    first = @shuts.find_where(shut => shut.covers(from, to))
    mark = if first is some(at) { " (shut by line {at + 1})" } else { "" }
    for index, mention in @mentions_at(from) {
      if lines.last() == "  {from.path}:{index + 1}: \"{mention.spelling()}\" -> {to.path}{mark}" {
        return @leads(from, index, to) and @is_chain(lines[..lines.size - 1], from)
      }
    }
  }

  false
}
