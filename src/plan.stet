// Parses the plan file, which names the starting levels, the forbidden ones, the doors that are
// shut and the names that are swapped.
import ./rules { Rule }

pub data Shut { from: Rule, to: Rule }

// The sides are as they were spelled, and are never patterns.
pub data Swap { line: Size, name: Text, stand_in: Text }

pub data Plan { starts: List<Rule>, forbids: List<Rule>, shuts: List<Shut>, swaps: List<Swap> }

pub type PlanError =
  | bad_keyword(line: Size)
  | bad_start_or_forbid(line: Size)
  | bad_shut(line: Size)
  | bad_swap(line: Size)
  | no_match(line: Size, spelling: Text)
  | not_a_file(line: Size, spelling: Text)
  | swapped_twice(line: Size, spelling: Text)
  | swapped_for_itself(line: Size, spelling: Text)
  | no_start

pub fn parse(text: Str) -> Plan {
  var plan = Plan { starts: [], forbids: [], shuts: [], swaps: [] }
  for index, raw_line in text.lines() {
    line = raw_line.trim()
    keyword = line.words().first() else continue
    if keyword.starts_with("#") { continue }
    rest = line[keyword.size..]
    number = index + 1
    match keyword {
      "start" | "forbid" => {
        rule = rules.parse(number, rest.trim()) else fail PlanError.bad_start_or_forbid(number)
        if keyword == "start" { plan.starts.push(rule) } else { plan.forbids.push(rule) }
      }
      "shut" => plan.shuts.push(parse_shut(number, rest) else fail PlanError.bad_shut(number))
      "swap" => {
        (name, stand_in) = sides_of(rest, " <- ") else fail PlanError.bad_swap(number)
        plan.swaps.push(Swap { line: number, name, stand_in })
      }
      else => fail PlanError.bad_keyword(number)
    }
  }

  if plan.starts.is_empty() { fail PlanError.no_start }
  plan
}

// Returns none unless there's just one arrow.
fn sides_of(text: Str, arrow: Str) -> (Str, Str)? {
  (left, some(right)) = text.cut_text(arrow) else return none
  if " {right}".contains(arrow) { return none }  // Two arrows may share a space.
  (left.trim(), right.trim())
}

fn parse_shut(line: Size, sides: Str) -> Shut? {
  (from, to) = try sides_of(sides, " -> ")
  Shut { from: try rules.parse(line, from), to: try rules.parse(line, to) }
}
