import emitter { Emitter, Language, Symbol, ascii_identifier, declare, ignoring_case, join, scope }
import ./helpers { text_of }
import ./languages { cut, plain, with_three_digits }

// Declares a new symbol for each spelling, all in one scope, and returns their names.
fn names_for(spellings: [Str], language: Language = plain()) -> Text {
  var out = Emitter()
  declarations = spellings.map(spelling => declare(out.symbol(spelling)))
  out.render(join(declarations, " "), language).text
}

test "a symbol keeps its spelling, or else is made legal or numbered" {
  expect names_for(["a", "b"]) == "a b"
  expect names_for(["a", "a", "a"]) == "a a_2 a_3"
  expect names_for(["class", "if", "if"]) == "class_2 if_2 if_3"
  expect names_for(["user-id", "2d", "", "naïve"]) == "user_id _2d _ na_ve"
}

test "a name that isn't ASCII becomes underscores" {
  expect names_for(["名前", "住所"]) == "__ ___2"
}

test "a renamed symbol never takes the spelling that another prefers" {
  expect names_for(["x", "x", "x_2"]) == "x x_3 x_2"
  expect names_for(["a-b", "a_b"]) == "a_b_2 a_b"
}

test "a numbered name is never a fixed name, even one in a scope that it can't see" {
  var out = Emitter()
  fixed = scope(declare(out.fixed_symbol("x_2")))
  pair = scope("{declare(out.symbol("x"))} {declare(out.symbol("x"))}")
  expect text_of(out, "{fixed} {pair}") == "x_2 x x_3"
}

test "a symbol has the same name everywhere, which the caller can ask for" {
  var out = Emitter()
  first = out.symbol("x")
  second = out.symbol("x")
  unused = out.symbol("x")
  output = out.render("{second} {declare(first)} {declare(second)} {scope("{second}")}", plain())
  expect output.text == "x_2 x x_2 x_2"
  expect output.name_of(second) == "x_2" and output.name_of(unused) is none
}

test "an inner symbol gives way to an outer one, even one that's declared after it" {
  var out = Emitter()
  inner = out.symbol("x")
  outer = out.symbol("x")
  expect text_of(out, "{scope(scope(declare(inner)))} {declare(outer)}") == "x_2 x"
}

test "scopes side by side use the same names" {
  var out = Emitter()
  functions = List.filled_by(2, _ => {
    scope("({declare(out.symbol("x"))} {declare(out.symbol("x"))})")
  })

  expect text_of(out, join(functions, " ")) == "(x x_2) (x x_2)"
}

test "scopes side by side may give two spellings one legal form" {
  var out = Emitter()
  (first, second) = (out.symbol("user-id"), out.symbol("user_id"))
  expect text_of(out, "{scope(declare(first))} {scope(declare(second))}") == "user_id user_id"
}

test "a generated name gives way to a fixed one, inside it or outside" {
  var out = Emitter()
  generated = declare(out.symbol("x"))
  fixed = declare(out.fixed_symbol("x"))
  expect text_of(out, "{generated} {fixed}") == "x_2 x"
  expect text_of(out, "{generated} {scope(fixed)}") == "x_2 x"
  expect text_of(out, "{scope(generated)} {fixed}") == "x_2 x"
  expect text_of(out, "{scope(generated)} {scope(fixed)}") == "x x"
}

test "a symbol that's declared in two scopes has a name that's free in both" {
  var out = Emitter()
  shared_temporary = declare(out.symbol("t"))
  fixed = declare(out.fixed_symbol("t"))
  file = join([scope(shared_temporary), scope("{shared_temporary} {fixed}")], " ")
  expect text_of(out, file) == "t_2 t_2 t"
}

test "a symbol that's declared in two scopes takes its turn in the first" {
  var out = Emitter()
  inner = scope(declare(out.symbol("t")))
  outer = scope("{declare(out.symbol("t"))} {inner}")
  expect text_of(out, "{scope(inner)} {outer}") == "t t_2 t"
}

test "names that differ only in case collide if the language ignores it" {
  language = Language { ..plain(), name_key: ignoring_case }
  expect names_for(["id", "ID", "Id", "IF"], language) == "id ID_2 Id_3 IF_2"
}

test "a reserved word is reserved in any case if the language ignores it" {
  var out = Emitter()
  language = Language { reserved: ["SELECT", "X_2"], name_key: ignoring_case }
  expect names_for(["select", "Select", "x", "x"], language) == "select_2 Select_3 x x_3"

  keyword = declare(out.fixed_symbol("select"))
  expect out.render(keyword, language) fails :reserved_name("select")
}

test "a name is shortened to fit its number within a length limit" {
  language = Language { legalize: cut(_, 6) }
  expect names_for(["counter1", "counter2", "counter3"], language) == "counte count_ coun_2"

  many = names_for(List.filled(1000, "counter"), language)
  expect Set.of(many.split(' ').list()).size == 1000 and many.split(' ').all(name => name.size <= 6)
}

test "a search past many taken numbers finds the first free one, up to the last that fits" {
  language = Language { legalize: cut(_, 4), name_key: ignoring_case }
  taken: List<Str> = List.filled(each(1..150), "x")

  // `X` is the first of its spelling, so its search has to pass the names of all the others.
  expect names_for(taken + ["X"], language).lower_ascii() == names_for(taken + ["x"], language)
}

fn letters_only(spelling: Str) -> Text { spelling.bytes.filter(b => b.is_letter()).utf8_lossy() }

fn with_letters(name: Str, number: Int) -> Text { name + "I".repeat(number) }

test "a language with no digits can number names its own way" {
  language = Language { legalize: letters_only, numbered: with_letters }
  expect names_for(["x", "x", "x", "42"], language) == "x xII xIII II"
}

test "running out of names is an error" {
  language = Language { legalize: letters_only }
  expect names_for(["x", "x"], language) fails :no_legal_name("x")
  expect names_for(["xy", "xy"], language) fails :no_legal_name("xy")
  expect names_for(["42"], language) fails :no_legal_name("42")
}

test "no other names are invented once the numbered ones run out" {
  language = Language { legalize: cut(_, 2) }
  expect names_for(List.filled(11, "ab"), language) == "ab a_ _2 _3 _4 _5 _6 _7 _8 _9 _1"
  expect names_for(List.filled(12, "ab"), language) fails :no_legal_name("ab")
}

test "a number is still free in one scope after a symbol of several has passed over it" {
  var out = Emitter()
  ten = join(List.filled_by(10, _ => declare(out.symbol("ab"))), " ")
  [p, s, q, r] = List.filled_by(4, _ => declare(out.symbol("ab"))) else panic("there are four")
  file = join([scope(ten), scope("{p} {s} {q} {r}"), scope("{ten} {s}")], "\n")
  text = out.render(file, Language { legalize: cut(_, 2) }).text
  [first, second, third] =
    text.lines().map(line => line.split(' ').list()) else panic("it has three")
  expect Set.of(second).size == 4 and Set.of(third).size == 11
  expect third == first + [second[1]]
}

test "a search that skips free numbers comes back for them" {
  preferred = "_2 _3 _4 _5 _6 _7 _8 _9 _11 _15 _23 _39 _71".split(' ').list()
  text = names_for(preferred + List.filled<Str>(41, "abc"), Language { legalize: cut(_, 3) })
  names = text.split(' ').list()
  expect Set.of(names).size == 54 and names[..13] == preferred
}

test "padded numbers give all their names, even if their last digits are cut off" {
  language = Language { legalize: cut(_, 3), numbered: with_three_digits }
  expect names_for(List.filled(5, "abc"), language).starts_with("abc ab_ a_0 _00 ")

  all: List<Text> =
    ["abc", "ab_"] + List.filled_by(10, n => "a_{n}") + List.filled_by(100, n => "_{n.zero_pad(2)}")
  names = names_for(List.filled(112, "abc"), language)
  expect names.split(' ').map(name => copy name).sorted() == all.sorted()
  expect names_for(List.filled(113, "abc"), language) fails :no_legal_name("abc")
}

fn with_one_of_three(name: Str, number: Int) -> Text { "{name}_{number % 3}" }

test "a language whose numbered names repeat runs out of them" {
  language = Language { numbered: with_one_of_three }
  expect names_for(List.filled(7, "x"), language) == "x x_2 x_0 x_1 _2 _0 _1"
  expect names_for(List.filled(8, "x"), language) fails :no_legal_name("x")
}

fn with_thousands(name: Str, number: Int) -> Text { "{name}_{number / 1000}" }

test "the quick search tries every shortening before the full search tries any" {
  language = Language { numbered: with_thousands }
  expect names_for(List.filled(5, "x"), language) == "x x_0 _0 x_1 _1"
  expect names_for(List.filled(6, "x"), language) fails :no_legal_name("x")
}

fn empty_unless_letters(spelling: Str) -> Text {
  if spelling.bytes.all(b => b.is_letter()) { spelling } else { "" }
}

test "empty text is never a name, even if legalize returns it" {
  var out = Emitter()
  language = Language { legalize: empty_unless_letters }
  expect names_for(["x", "x"], language) fails :no_legal_name("x")
  expect names_for([""], language) fails :no_legal_name("")

  nameless = declare(out.fixed_symbol(""))
  expect out.render(nameless, language) fails :illegal_name("")
}

test "ascii_identifier makes any text legal, and leaves a legal name alone" (spelling: Text) {
  name = ascii_identifier(spelling)
  expect not name.is_empty() and not name[0].is_digit()
  expect name.bytes.all(b => b is 'a'..='z' | 'A'..='Z' | '0'..='9' | '_')
  expect ascii_identifier(name) == name
}

test "symbols are told apart by identity, and can be keys" {
  var out = Emitter()
  first = out.symbol("x")
  second = out.symbol("x")
  expect Set.of<Symbol>([first, second, first]).size == 2
}
