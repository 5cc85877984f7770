# Notes

## Open questions about the spec
- **How far does "two files never receive the same path" reach?** Here it covers all of one client's deliveries, so they can be unpacked into one place. A second `newsletter.docx` is held until the translator names it or deletes the older folder. Different clients may have equal paths.
- **Is an example only two paths?** Here it also has its two languages and its date, since without them a code or a date can't be told from fixed text.
- **How short is a "short" recipe?** Its pieces are whole words, folders, codes and parts of dates, and their number isn't capped. A cap could drop the right recipe and leave a wrong one unopposed.
- **Which date goes in a name?** The folder's `date`, and not the day of delivery, so a path that the translator has looked over doesn't change at midnight.
- **Is a delivery folder one download?** Here it's a list of files, each served at its delivery path. There's no zip.
- **Should a new month or source language be asked about, as a new target language is?** Here it isn't. If every example is from March and ends in `_März`, so does July's file. Asking would cost a question for each client whose first examples share a month.
- **Should a recipe be able to replace separators?** Here it can't, so `Price list` to `Price_list` and `Terms of use` to `Terms_of_use` are refused together, and such a client's paths are chosen by hand.
- **Must a path be one that Windows can save?** Here `CON`, `nul.txt` and names with `*?"<>|` are accepted, though Windows refuses them or takes them for devices. Refusing them would turn away sources that other systems allow.
- **Who may sign up, and may a client say no?** Here anyone may, and a client can't leave a translator or free the quota that their translated sources take. Nothing limits the number of accounts, so strangers could fill the disk or the memory, or keep the cores busy with plans. The alternative is sign-up by invitation.

## Rules that must always hold
1. A recipe that's learned for my client reproduces every one of their active examples exactly.
2. If the surviving recipes give different paths for a file, I'm asked before it's delivered.
3. No two files that are delivered to a client have the same path, and none is where another's folder is.
4. One client's examples never affect another's paths, and no client sees another's files.
5. A delivery is complete: it has every source file in every language that was asked for, and it doesn't change afterward.
6. No path leads out of the delivery folder.
7. A translation that names its source's hash is only ever saved beside a source with exactly that hash.
8. Whenever an example is added or restored, a recipe reproduces it and every other active example.

## Other rules
- An example that no recipe can explain along with the active ones is refused, and so is restoring one. Retire the old examples when a client's habits change.
- If an example and the active ones are too repetitive to search in full, adding or restoring it is refused with `too_many_recipes`. Setting `active` to true counts as restoring, even if it's true already.
- Retiring or deleting an example is never refused for what it leaves. If the rest are too repetitive to search, every file without a chosen path is asked about. A part of the search is never trusted.
- The translator is also asked if a recipe copies a part that the file lacks, or if all of the examples are for one other language, script or region, whose name might be fixed text. So examples for de-DE and de-AT name a de-CH file but not a French one, and examples for de alone name only de.
- A path that all the recipes agree on is used, even if the file is unlike the examples. If every example drops a final `_EN`, then `Plain notes.docx` loses its last word too. The plan shows this before delivery.
- A path that's chosen by hand overrides the recipes for that one file and language, and teaches them nothing. It's kept if the source is replaced.
- Two paths clash if they differ only in case or in spaces around a name, or if one would be the other's folder. Within one folder, both files are held. Case follows Unicode's default rules and not Turkish ones, so `ışık` and `IŞIK` don't clash.
- Paths are put in Unicode's composed form (NFC). A name can't end in a dot or a space, or have a control character. Nor can a part of it between semicolons be `.` or `..`, as in `..;old`.
- A folder's date is the day that it's made, in UTC, unless one is given. Its languages can't be changed.
- A source can't be replaced or deleted while it has a translation.
- Only a source's bytes count toward `source_changed`, so one that's uploaded again with the same text hasn't changed. An upload's other refusals come first, apart from the store's 507 for too many files or a failed write, which it only gives as it saves.
- A client can see which translations exist, but can't read one until it's delivered.
- A delivered folder can't be changed. To correct it, the translator deletes the folder, which frees its paths, and delivers a new one. Delivering the same folder again does nothing.
- A file counts against the quota of whoever uploaded it, until it's replaced or deleted.
- Anyone may sign up, and may name any other account as their client without its consent. That only shares the new client's own folders.
