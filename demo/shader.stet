// Prints a GLSL shader for a graph of nodes, as a graphics editor would. The uniforms are found
// while the body is written, and go in a section above it.

import emitter {
  Emitter, Fragment, Language, Symbol, ascii_identifier, declare, declare_outside, global, lines,
  scope,
}

// An input is the position of an earlier node.
type Operation = color_picker | slider | blend(first: Int, second: Int, amount: Int)

// The labels are whatever the editor's user typed.
data Node { label: Text, operation: Operation }

const graph: List<Node> = [
  Node { label: "Sky color", operation: :color_picker },
  Node { label: "gl_fog", operation: :color_picker },
  Node { label: "mix", operation: :slider },
  Node { label: "main", operation: :blend(0, 1, 2) },
  Node { label: "color", operation: :blend(3, 0, 2) },
]

// GLSL keeps for itself each name that starts with gl_ or has two underscores in a row.
fn glsl_identifier(spelling: Str) -> Text {
  var name = ascii_identifier(spelling)
  while name.contains("__") { name = name.replace("__", "_") }
  if name.starts_with("gl_") { "user_{name}" } else { name }
}

fn glsl() -> Language {
  Language {
    reserved: ["float", "in", "out", "uniform", "vec4", "void"],
    legalize: glsl_identifier,
  }
}

fn main() {
  var out = Emitter(), values = List<Symbol>(), statements = List<Fragment>()
  uniforms = out.section("uniforms")
  color = out.symbol("color")
  for node in graph {
    value = out.symbol(node.label)
    match node.operation {
      :color_picker => out.append(uniforms, "uniform vec4 {declare(value)};\n")
      :slider => out.append(uniforms, "uniform float {declare(value)};\n")
      :blend(first, second, amount) => {
        call: Fragment = "{global("mix")}({values[first]}, {values[second]}, {values[amount]})"
        statements.push("vec4 {declare(value)} = {call};")
      }
    }

    values.push(value)
  }

  entry_point = scope("""
    void {declare_outside(out.fixed_symbol("main"))}() \{
        {lines(statements)}
        {color} = {values[values.size - 1]};
    }
    """)

  shader =
    out.render("#version 330 core\n{uniforms}out vec4 {declare(color)};\n\n{entry_point}", glsl())
  Console.print(shader.text)

  // The editor needs the final names to set the uniforms.
  for index, node in graph {
    if node.operation is not :blend(_, _, _) and shader.name_of(values[index]) is some(name) {
      Console.print("// \"{node.label}\" sets {name}")
    }
  }
}
