# Notes

## Open questions about the spec
- **Should a symbol or section from another emitter be caught even if the caller hasn't named the emitters?** Taken as no, so `Emitter("a")` and `Emitter("b")` are told apart, and two `Emitter()` aren't, nor are copies of one emitter. If each has made the same call at the same turn, one's symbol or section passes for the other's with no error, which breaks rule 6. Only a random id could separate two `Emitter()`, and then every program that imports the package would stop building until it granted `may use Random`. Requiring a name, and making `Emitter` a `unique type`, would leave only emitters with equal names, but would break callers too.
- **Should raw text's `uses` be able to mean an import that may have an alias?** Taken as no. So `raw("np.array()", uses: ["np"])` with `mention(imported_module("numpy", "np"))` imports the module as `np_2`, and leaves `np` undefined with no error. The alternative is to refuse that, or to add a fixed form of `imported_module`.
- **Should `ignoring_case` cover letters outside ASCII?** Taken as no, which is right for Postgres, and makes no difference with the default `legalize`. Where `É` and `é` are one name, two symbols could get them, unless the caller passes a `name_key` of their own.
- **Should numbering invent names once the numbered ones run out?** Taken as no, so it's an error though legal names remain. With a limit of two characters, the twelfth symbol that wants `ab` fails.
- **Do two fixed names clash if one is in a scope inside the other's?** Taken as no, since nested functions that each have a `self` are ordinary code. It's an error only if the inner one would capture a reference to the outer one.
- **Is a symbol in scope before its declaration?** Taken as yes, throughout its scope, as a function is in most languages. Putting declarations in the order that the target needs is the caller's job.
- **Is it an error to leave a section unfilled if the rendered fragment doesn't hold it?** Taken as no, since nothing is missing from that text, and the section may be for another file.

## Rules that must always hold
1. Each symbol has one name everywhere it appears, and that name is legal and not reserved.
2. No generated name shadows another name, is shadowed by one, or captures a reference. That includes the names that raw text declares or uses.
3. A symbol keeps its preferred spelling whenever that's available.
4. Filling a section later gives the same output as writing it in place.
5. The imports are exactly those that the output uses, each once.
6. Clashing fixed names, a reference out of scope or an unfilled section give an error and no text.
7. My text comes out as I wrote it, apart from indentation.
8. Once verbatim text has written a character, no indentation is added until after a line break that's outside verbatim text.

## Other rules
- A global that's used anywhere in a file keeps every generated name in that file from having its spelling.
- A fixed symbol whose name is illegal or reserved is an error. Globals and the names in raw text aren't symbols, and may be either.
- A symbol may be declared in several scopes, and has one name in all of them. Declaring it where it's already in scope is an error, and so is declaring an import.
- A section may be placed more than once. One that contains itself is an error.
- Imports are declared in the scope that holds `imports()`, and a second `imports()` in a file is an error.
- Asking for one import with two preferred aliases, or as both fixed and not, makes two symbols, and each is imported.
- `member` of an import writes its alias, and not the name that its module exports.
- A symbol from an emitter with another name is a symbol like any other, and may be declared and used.
- Each render chooses its names afresh, so a symbol may have different names in two files.
- A literal's margin that starts the line after verbatim text's line break counts as spaces that I wrote. It stays even if the rest of that line is empty, and the later lines of its interpolation still get it.
- An empty line is never indented, and no line break is added at the end of the output.
