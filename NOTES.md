# Notes

## Rules that must always hold
1. A recipe that's learned for my client reproduces every one of their active examples exactly.
2. If the surviving recipes give different paths for a file, I'm asked before it's delivered.
3. No two files that are delivered to a client have the same path, and none is where another's folder is.
4. One client's examples, names for languages and setting for spaces never affect another's paths, and no client sees another's files.
5. A delivery is complete: it has every source file in every language that was asked for, and it doesn't change afterward.
6. No path leads out of the delivery folder.
7. A translation that names its source's hash is only ever saved beside a source with exactly that hash. One whose upload has any query parameter but `source_sha256` is never saved.
8. An example is only added or restored, and a client's names or an active example's details are only changed, if a recipe then reproduces every active example.
9. Recipes never name a file unasked if it's unlike the active examples in one of these ways:
   - Its folder has a detail that one of them lacks.
   - Each of their source names ends in a code for its source language and this file's doesn't, or likewise begins with one.
10. While a client's setting is `underscore` or `hyphen`, no file of theirs is planned or newly delivered at a path with a space.

## Other rules
**Examples and names**
- If an example would be active after its `PATCH`, it's checked as restoring it is, even if nothing about it changes. So is a list of names that's sent again.
- Retiring or deleting an example is never refused for what it leaves, even if its details change too. A retired example still counts toward the client's 200.
- A `null` for `details`, or for any field of a `PATCH`, gets 400. To take off every detail, send `{}` for them.
- The two-letter languages include `bh`, as `bih`. Codes that ISO 639-1 withdrew long ago, such as `iw`, `mo` and `sh`, have no three-letter code.

**Questions**
- If the examples are too repetitive to search, every file without a chosen path is asked about. A part of the search is never trusted.
- If there are several reasons to ask about a file, it gets the first of `recipes_disagree`, `missing_part`, `new_language`, `new_detail`, `unlike_examples`, `invalid_path` and `path_taken`.
- A file gets `missing_part` if a recipe copies any part that it lacks.
- A file gets `new_language` if all of the examples are for one other language, script or region, whose name might be fixed text. So examples for de-DE and de-AT name a de-CH file but not a French one, and examples for de alone name only de.
- A file gets `unlike_examples` even if the recipes would drop none of its words. A stem with no words, such as `_`, has no code at either end. Only ASCII letters spell a code.
- A question's `choices` are the usable paths among the first six outcomes that are found. So `recipes_disagree` offers at least two, unless what the recipes spell can't be used, as when a name is too long. `new_detail` and `unlike_examples` then offer none.

**Paths**
- Paths are put in Unicode's composed form (NFC). A name can't end in a dot or a space, or have a control character. Nor can a part of it between semicolons be `.` or `..`, as in `..;old`.
- A path that's chosen by hand overrides the recipes for that one file and language, and teaches them nothing. It's kept if the source is replaced. It has to be usable as it's typed, whatever the setting for spaces, so `Final /a.txt` always gets 400.
- Paths are checked and compared once their spaces are written as marks. So with `underscore`, `a b.txt` and `a_b.txt` clash, and neither clashes with an `a b.txt` that was delivered earlier.
- Case follows Unicode's default rules and not Turkish ones, so `Straße` and `STRASSE` clash, but `ışık` and `IŞIK` don't. A delivered file can be downloaded by its path in any case.

**Folders and uploads**
- A folder's date is the day that it's made, in UTC, unless one is given. Its languages can't be changed.
- A source can't be replaced or deleted while it has a translation.
- Only a source's bytes count toward `source_changed`, so one that's uploaded again with the same text hasn't changed. An upload's other refusals come first, including `over_quota`. The exceptions are the rest of those that the store only finds as it saves, such as `too_many_files`.
- A malformed `source_sha256` gets its 400 whoever the signed-in caller is. Any other query parameter gets its 400 once the caller is known to be the translator, and before the folder or the source is looked at. A parameter counts even if it has no value or no name, but a bare `?` doesn't.
- A file counts against the quota of whoever uploaded it, until it's replaced or deleted.

**Deliveries**
- A client can see which translations exist, but can't read one until it's delivered.
- A delivery uses the details, the names and the setting for spaces as they are when it's saved. If one that its plan was made from changes meanwhile, it gets `plan_changed`, even if the paths would be the same.
- Delivering the same folder again does nothing.
