# Notes

## Open questions about the spec
- **Should a symbol or section from another emitter be caught even if the caller hasn't named the emitters?** Taken as no, so `Emitter("a")` and `Emitter("b")` are told apart, and two `Emitter()` aren't. Those are equal values, and only a random id could separate them. It's a small change in `Emitter.new`, but every program that imports the package would stop building until it granted `may use Random`.
- **Do two fixed names clash if one is in a scope inside the other's?** Taken as no, since nested functions that each have a `self` are ordinary code. It's an error only if the inner one would capture a reference to the outer one.
- **Is a symbol in scope before its declaration?** Taken as yes, throughout its scope, as a function is in most languages. Putting declarations in the order that the target needs is the caller's job.
- **Is it an error to leave a section unfilled if the rendered fragment doesn't hold it?** Taken as no, since nothing is missing from that text, and the section may be for another file.

## Rules that must always hold
1. Each symbol has one name everywhere it appears, and that name is legal and not reserved.
2. No generated name shadows another name, is shadowed by one, or captures a reference. That includes the names that raw text declares or uses.
3. A symbol keeps its preferred spelling whenever that's available.
4. Filling a section later gives the same output as writing it in place.
5. The imports are exactly those that the output uses, each once.
6. Clashing fixed names, a reference out of scope or an unfilled section give an error and no text.
7. My text comes out as I wrote it, apart from indentation.

## Other rules
- A global that's used anywhere in a file keeps every generated name in that file from having its spelling.
- A fixed symbol whose name is illegal or reserved is an error. Globals and the names in raw text aren't symbols, and may be either.
- A symbol may be declared in several scopes, and has one name in all of them. Declaring it where it's already in scope is an error, and so is declaring an import.
- A section may be placed more than once. One that contains itself is an error.
- Imports are declared in the scope that holds `imports()`, and a second `imports()` in a file is an error.
- Asking for one import with two preferred aliases, or as both fixed and not, makes two symbols, and each is imported.
- A symbol from an emitter with another name is a symbol like any other, and may be declared and used.
- Each render chooses its names afresh, so a symbol may have different names in two files.
- An empty line is never indented, and no line break is added at the end of the output.
