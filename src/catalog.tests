import ./catalogs { catalog_of }
import ./variables

fn names_for(spelling: Str) -> List<Text> {
  catalog = catalog_of(["b/2.png", "b.png", "b/1.png", "a", "b/c/3.png", "b0", "locked/"])
  catalog.targets(variables.parse(spelling)).map(file => "{catalog.name_of(file)}")
}

expect names_for("b/%d.png") == ["b/1.png", "b/2.png"]
expect names_for("b*") == ["b.png", "b0"]
expect names_for("b.png") == ["b.png"]
expect names_for("b") == []
expect names_for("z") == []
expect names_for("*/1.png") == ["b/1.png", "locked"]
expect names_for("locked/a/b.png") == ["locked"]
expect names_for("lock/*") == []
expect names_for("b.png/*") == []
