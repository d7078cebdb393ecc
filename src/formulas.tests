// Arithmetic for generated tests, as scripts write it.
table Blank | text: Str {
  tight     | ""
  space     | " "
  wide      | " \t "
}

table Operator | text: Str {
  plus         | "+"
  minus        | "-"
  times        | "*"
  over         | "/"
  floor        | "//"
  modulo       | "%"
  power        | "^"
}

// Some of these look like a folder, an extension or a printf format.
table Atom          | text: Str {
  name              | "frame"
  accent            | "é"
  folder            | "art"
  field             | "y.png"
  format            | "sy.png"
  whole             | "2"
  fraction          | "0.5"
  exponent          | "1e-3"
  length            | "#frames"
  method            | "anim:frame()"
  lookup            | `frames["run"].count`
  bracket_in_string | `count(text, ")")`
}

type Term =
  | atom(Atom)
  | bracketed(Blank, Formula)
  | negated(Blank, Formula)
  | call(Blank, Formula, Formula)
  | index(Formula)

data Step { before: Blank, operator: Operator, after: Blank, term: Term }
pub data Formula { first: Term, steps: List<Step> }

fn Term.source(self) -> Text {
  match self {
    :atom(atom) => atom.text
    :bracketed(blank, inner) => "({blank.text}{inner.source()}{blank.text})"
    :negated(blank, inner) => "(-{blank.text}{inner.source()})"
    :call(blank, first, second) => "max{blank.text}({first.source()},{blank.text}{second.source()})"
    :index(inner) => "order[{inner.source()}]"
  }
}

pub fn Formula.source(self) -> Text {
  var text = @first.source()
  for step in @steps {
    text.add("{step.before.text}{step.operator.text}{step.after.text}{step.term.source()}")
  }

  text
}

pub data Joiner { before: Blank, is_plus: Bool, after: Blank }

// Writes a name such as run_{}.png as a script would join it, with this variable part.
pub fn Joiner.source(self, name: Str, variable: Str, prefix: Str = "") -> Text {
  var operands = List<Text>()
  for index, fixed in name.split_text(`{}`).list() {
    if index > 0 { operands.push(variable) }
    if not fixed.is_empty() { operands.push("{prefix}\"{fixed}\"") }
  }

  operands.join("{@before.text}{if @is_plus { "+" } else { ".." }}{@after.text}")
}
