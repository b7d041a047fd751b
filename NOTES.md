# Notes

## Open questions about the spec
None.

## Rules that must always hold
1. Each symbol has one name everywhere it appears in a file, and that name is legal and not reserved. The exception is a `member` that another file declares, which has the name that it's declared under.
2. No generated name shadows another name, is shadowed by one, or captures a reference. That includes the names that raw text declares or uses.
3. A symbol keeps its preferred spelling whenever that's available.
4. Filling a section later gives the same output as writing it in place.
5. The imports are exactly those that the output uses, each once.
6. Clashing fixed names, a reference out of scope or an unfilled section give an error and no text.
7. My text comes out as I wrote it, apart from indentation.
8. Once verbatim text has written a character, no indentation is added until after a line break that's outside verbatim text.
9. An import under a fixed name has exactly that name, or I get an error and no text.
10. Every import between my files asks for exactly the name that its module declares the symbol under, so each reference reaches the symbol that I meant.
11. A symbol has one name in all the files that declare it.
12. Adding a file changes no other file's text, unless it declares a symbol that another file declares too.
13. If any file has a mistake, I get an error that tells me its module, and no text for any file.
14. A blank body gets its fallback.
15. A body that isn't blank comes out just as it would by itself.
16. The spaces and tabs that I write at the start of a line come out in my order.
17. I'm told that no name is left only when none is free within README.md's limit.
18. A fallback is never written beside a body that isn't blank, even a body of imports.

## Other rules
- A global that's used anywhere in a file keeps every generated name in that file from having its spelling.
- A fixed symbol whose name is illegal or reserved is an error. Globals and the names in raw text aren't symbols, and may be either.
- Two fixed names don't clash if one is in a scope inside the other's. It's an error only if the inner one would capture a reference to the outer one.
- A symbol is in scope throughout its scope, even before its declaration. Putting declarations in the order that the target needs is the caller's job.
- A symbol may be declared in several scopes, and has one name in all of them. Declaring it where it's already in scope is an error, and so is declaring an import.
- A section may be placed more than once. One that contains itself is an error.
- An unfilled section that's outside the rendered fragment is no error. One that's in a fallback that isn't written is an error, and so is a section inside itself there.
- Imports are declared in the scope that holds `imports()`, and a second `imports()` in a file is an error.
- Asking for one import with two aliases, whether preferred or fixed, or as both fixed and not, makes two symbols, and each is imported.
- Raw text's `uses` finds an import under a fixed name, and never means one that may be renamed, since the text may mean a built-in of that spelling.
- `member` of an import that I spelled out writes its alias, and not the name that its module exports.
- A symbol from an emitter with another name is a symbol like any other, and may be declared and used.
- Emitters with the same name or none, and copies of one emitter, needn't be told apart. One's symbol or section may pass for another's with no error, as an exception to rule 6.
- `ignoring_case` knows only ASCII, so `É` and `é` are two names unless the caller passes a `name_key` of their own.
- A numbered name is what `legalize` makes of `numbered`, even if that cuts the number off, unless it's empty or the same as the name that was being numbered.
- A name is free or not at its symbol's turn. Names that were given earlier aren't changed to make room.
- Each render chooses its names afresh, so a symbol may have different names in two files that aren't rendered together.
- An import that I spell out, and an import between my files, are two imports even if they ask for the same name. Mine is listed first. If they're rivals and name the same module, mine chooses its alias first.
- A file may import a symbol that one file exports and others declare only in inner scopes.
- An illegal or reserved fixed name is the mistake of the first file that declares it, and not of one that imports it from there. So is a symbol that no legal name is left for, unless it's the alias that has none.
- A number that a symbol of several files passes over for another file's sake stays free for this file's other symbols.
- A language that has both `format_imports_for` and `format_imports` uses the first. For a file that's rendered by itself, the module that it's writing for is empty.
- For another file's symbol, `name_of` gives its alias if this file imports it, or its declared name if this file only writes it as a member.
- A module name may be any text, even an empty one, and two are the same only if they're spelled exactly alike.
- A literal's margin that starts the line after verbatim text's line break counts as spaces that I wrote. It stays even if the rest of that line is empty, and the later lines of its interpolation still get it.
- A margin that holds nothing is still written before what follows it on its line. An indent that holds nothing adds nothing.
- An empty line is never indented, and no line break is added at the end of the output.
- The language's `indentation` never keeps a body from being blank, whatever it's made of. A symbol's name always does, even if it's all spaces.
- If a file has imports, a fallback that depends on them is written only after a render without it shows that the format makes them blank. A mistake in that render is an error, so nothing else may need that fallback's declarations.
- A reference to a symbol that such a fallback declares doesn't count as having an import, even if another file exports that symbol too.
