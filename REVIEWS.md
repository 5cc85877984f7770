# Reviews

## 2027-01-09, of 46b1b47
One small bug was found. No data was lost, nobody reached what isn't theirs, and no path was planned against the rules.

### Bug: a file that the recipes disagree about gets `missing_part`, and its one choice drops its folder
**Input.** A new client has two examples from en:
- `Guide_EN.docx` as `Guide_DE.docx`, for de, dated 2026-03-05
- `Prices_EN.xlsx` as `Prices_FR.xlsx`, for fr, dated 2025-11-20

A folder for es, dated 2027-01-09, has the source `Help/Menu.txt`. The translator gets its plan.

**Right answer.** `recipes_disagree`. Both `{word 1}_{target:upper}{.ext}` and `{folders}{word 1}_{target:upper}{.ext}` reproduce the examples, and they give `Menu_ES.txt` and `Help/Menu_ES.txt`. The server accepts either path as a third example, and then shows that recipe. Another recipe copies a word that the file lacks, but NOTES.md puts `recipes_disagree` before `missing_part`.

**What it did.** It gave `{"reason":"missing_part","choices":["Menu_ES.txt"]}`. The file is still held, but the translator isn't told that its folder is in doubt, and taking the only choice puts it outside `Help/`. In the same plan, `Help/Terms_EN.txt` rightly gets `recipes_disagree`, with choices in and out of that folder.

### For the owner to decide
README.md or NOTES.md names each of these gaps. Each was tried, and could hurt a user.
1. **Text that the examples share goes on the next job unasked.** Two examples that end in `_März` name a July file `Menu_es_März.txt`. Two under `4411/`, with the order `PO4411`, put order `PO6003`'s file under `4411/`. Two under `from English/` put an Italian source there. Should a file be asked about if its month, source language or detail differs from one that all the examples share?
2. **A real word can be dropped unasked.** After three examples that swap a final `_EN` for the target, `Plain notes.docx` is planned as `Plain_ES.docx`.
3. **A new setting for spaces can leave a client with no recipe,** and its 204 gives no warning. With `Price list_fr.xlsx` active, `underscore` turns a planned `Menu_es.txt` into `no_recipe`. A true new example and an unchanged list of names then get 409 too. This is NOTES.md's open question.
4. **A translation of a replaced source is accepted if it names no hash.** So is one whose parameter is misspelled, as in `?sha256=` with a wrong hash, though a misspelled JSON field gets 400.
5. **A path that Windows can't save is delivered,** such as `CON/nul?.txt`.
6. **Anyone can make any account their client,** which can't leave. A stranger can also keep a core busy: after the made-up example `a` as 200 a's, a slash and 200 more, a plan of 1,000 translations with long names took 18 seconds.

### What was tried, through the built server
- README.md's three walks, bad settings for spaces, odd dates, and marks together with lower case, folders and clashes.
- 47 odd names as sources and as delivered paths, including `%2e%2e`, `;`, quotes, invisible characters and letters that grow when their case changes.
- Uploads that were empty, cut short, compressed, partial or repeated under one idempotency key. The same bytes in two folders, with one then deleted.
- A client and a stranger on the translator's routes, and one client's folder under another's id.
- 150 races of three deliveries and a change of setting, and kills during a delivery of 3,000 files. Each delivery was whole or absent, and no two files had one path.
- A delivery with the quota nearly full, and deleting it to free the room. Data from the build before details and names.
- 200 examples of about 1,000 bytes in each of seven scripts. No example took over 0.15 seconds to add. Plans and deliveries of 5,000 such paths in Hindi and Japanese took at most 3.5 seconds.
