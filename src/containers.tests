// The ways that an editor saves a line of script as one value in a level, for generated tests.
import json

pub type Container =
  | bare
  | json
  | ascii_json
  | web_json
  | xml_attribute
  | xml_single_quoted
  | xml_numbered
  | xml_element

pub fn Container.holding(self, script: Str) -> Text {
  xml = script.replace("&", "&amp;").replace("<", "&lt;").replace(">", "&gt;")
  match self {
    :bare => script
    :json => "\{\"name\":\"enter\",\"value\":{json.encode<Text>(script)}}"
    :ascii_json => Container.json.holding(script).replace("é", `\u00e9`)
    :web_json => Container.json.holding(script).replace("'", `\u0027`).replace("+", `\u002B`)
    :xml_attribute => "<property name=\"enter\" value=\"{xml.replace("\"", "&quot;")}\"/>"
    :xml_single_quoted => "<property name='enter' value='{xml.replace("'", "&apos;")}'/>"
    :xml_numbered => "<property value=\"{script.char_list().map(numbered).join("")}\"/>"
    :xml_element => "<script>{xml}</script>"
  }
}

fn numbered(letter: Char) -> Text {
  match letter {
    '"' | '&' | '<' | '>' => "&#x{Int(letter).hex(2)};"
    ' '..='~' => "{letter}"
    else => "&#{Int(letter)};"
  }
}
