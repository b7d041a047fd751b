// A small schema compiler, which prints a JavaScript client for some endpoints. The schema's names
// are awkward on purpose: they're illegal, reserved, or the same as names that the client needs.

import emitter {
  Emitter, Fragment, Import, Language, Symbol, declare, declare_outside, global, imported, imports,
  join, lines, scope,
}

data Endpoint { name: Text, path: Text, parameters: List<Text> }

const schema: List<Endpoint> = [
  Endpoint { name: "find-users", path: "/users", parameters: ["class", "page-size"] },
  Endpoint { name: "delete", path: "/trash", parameters: ["url", "fetch"] },
  Endpoint { name: "format", path: "/format", parameters: ["response"] },
]

fn javascript() -> Language {
  Language {
    reserved: ["async", "await", "class", "const", "delete", "export", "function", "return"],
    format_imports,
    indentation: "  ",
  }
}

fn format_imports(list: [Import]) -> Text {
  statements = list.map(each => match each.name {
    none => "import * as {each.alias} from \"{each.module}\";\n"
    some(name) if name == each.alias => "import \{ {name} } from \"{each.module}\";\n"
    some(name) => "import \{ {name} as {each.alias} } from \"{each.module}\";\n"
  })

  statements.join("") + "\n"
}

fn client(endpoints: [Endpoint]) -> Text {
  var out = Emitter()
  host = out.symbol("host")
  functions = out.section("functions")
  exports = out.section("exports")
  file: Fragment = """
    // This file is generated.
    {imports()}const {declare(host)} = "example.com";

    {functions}

    export default \{
      {exports}
    };
    """

  names = endpoints.map(endpoint => out.symbol(endpoint.name))
  var definitions = List<Fragment>(), entries = List<Fragment>()
  for index, endpoint in endpoints {
    definitions.push(function_for(edit out, endpoint, names[index], host))
    entries.push("\"{endpoint.name}\": {names[index]},")
  }

  out.fill(functions, join(definitions, "\n\n"))
  out.fill(exports, lines(entries))
  out.render(file, javascript()).text
}

fn function_for(edit out: Emitter, endpoint: Endpoint, name: Symbol, host: Symbol) -> Fragment {
  var parameters = List<Fragment>(), query = List<Fragment>()
  for spelling in endpoint.parameters {
    parameter = out.symbol(spelling)
    parameters.push(declare(parameter))
    query.push("\"{spelling}\": {parameter},")
  }

  url = out.symbol("url")
  response = out.symbol("response")
  scope("""
    async function {declare_outside(name)}({join(parameters, ", ")}) \{
      const {declare(url)} = {imported("node:url", "format")}(\{
        protocol: "https",
        host: {host},
        pathname: "{endpoint.path}",
        query: \{
          {lines(query)}
        },
      });
      const {declare(response)} = await {global("fetch")}({url});
      return {response}.json();
    }
    """)
}

fn main() { Console.print(client(schema)) }
