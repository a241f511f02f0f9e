// Site files for the tests: the example, which is in feet, and a way to change a value in one.
import json
import ./fixtures { valley }
import ./site { Flood, Site }

pub data SiteFile { text: Text }

const example_text: Str = embed "../examples/miller-lane.json"

pub const example = SiteFile { text: example_text }

// The example, with pipes sunk by 20% and 40% as well.
pub fn example_with_gravel() -> SiteFile {
  gravel = `"gravel": {"percents": [40, 20], "roughness": 0.035, "max_speed": 8}`
  example.rewrite(`"catalog"`, "{gravel},\n\"catalog\"")
}

// A sill downstream holds the least flood at 108, over the example's road at 107. It has no fields.
pub fn with_seep_behind_sill(take site: Site) -> Site {
  site.stream.downstream = [valley(0.0, 100.0), valley(150.0, 108.0)]
  site.floods = [Flood { name: "seep", flow: 1e-6 }]
  site.fields = []
  site
}

const cases = embed "../cases/"

// A file in cases/, such as a report.
pub fn case_text(name: Str) -> Text {
  (_, contents) = cases.first_where(file => file.0 == name) else panic("there's such a case")
  contents.utf8_lossy()
}

pub fn case_site(name: Str) -> SiteFile { SiteFile { text: case_text("{name}.json") } }

pub fn SiteFile.parse(self) -> Site { site.parse(@text) }

// The message that it's refused with, or "accepted".
pub fn SiteFile.mistake(self) -> Text {
  _ = @parse() catch mistake { return mistake.message }
  "accepted"
}

// Writes this JSON at a path such as `fields[0].elevation`, and adds the last name if it's missing.
// The rest of the text stays as it is, since a mistake's message gives its line.
pub fn SiteFile.set(self, path: Str, value: Str) -> SiteFile {
  steps = path.replace("[", ".").replace("]", "").split('.').map(step => Text(step))
  SiteFile { text: with_value(@text, steps, value) }
}

// Replaces a piece of text that's there just once. This is for changing more than a value.
pub fn SiteFile.rewrite(self, original: Str, replacement: Str) -> SiteFile {
  if @text.count(original) != 1 { panic("the file has that text once") }
  SiteFile { text: @text.replace(original, replacement) }
}

fn with_value(text: Str, steps: [Text], value: Str) -> Text {
  step = steps.first() else return value
  is_object = text.starts_with("\{")
  var end = 1
  for (name, written) in parts_of(text) catch _ { panic("the file is JSON so far") } {
    if is_object {
      end += text[end..].find(':') else panic("a name has a colon after it")
    }

    start = end + (text[end..].find_bytes(written) else panic("the parts are in order"))
    end = start + written.size
    if name == step {
      return "{text[..start]}{with_value(written, steps[1..], value)}{text[end..]}"
    }
  }

  if not is_object or steps.size > 1 { panic("the file has that path") }
  "{text[..end]}, \"{step}\": {value}{text[end..]}"
}

// The name or position of each value that's directly in this one, and its text.
fn parts_of(text: Str) -> List<(Text, Text)> {
  document = json.parse(text)
  var parts = List<(Text, Text)>()
  match document.root().value() {
    :object(members) => for member in members {
      parts.push((member.name, member.value.raw().text()))
    }
    :list(items) => for item in items { parts.push(("{parts.size}", item.raw().text())) }
    else => {}
  }

  parts
}

test "setting a value changes that one alone, and a missing name is added" {
  file = SiteFile { text: `{"a1": 1, "b": [1,  {"c": 1}, 1]}` }
  expect file.set("a1", "2").text == `{"a1": 2, "b": [1,  {"c": 1}, 1]}`
  expect file.set("b[1].c", "[]").set("b[2]", "3").text == `{"a1": 1, "b": [1,  {"c": []}, 3]}`
  expect file.set("b[1].d", "true").text == `{"a1": 1, "b": [1,  {"c": 1, "d": true}, 1]}`
}
