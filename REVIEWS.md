# Reviews

## 2027-01-09, of 46b1b47
One small bug was found. No data was lost, nobody reached what isn't theirs, and no path was planned against the rules.

### Bug: a file that the recipes disagree about gets `missing_part`, and its one choice drops its folder
**Input.** A new client has two examples from en:
- `Guide_EN.docx` as `Guide_DE.docx`, for de, dated 2026-03-05
- `Prices_EN.xlsx` as `Prices_FR.xlsx`, for fr, dated 2025-11-20

A folder for es, dated 2027-01-09, has the source `Help/Menu.txt`. The translator gets its plan.

**Right answer.** `recipes_disagree`. Both `{word 1}_{target:upper}{.ext}` and `{folders}{word 1}_{target:upper}{.ext}` reproduce the examples, and they give `Menu_ES.txt` and `Help/Menu_ES.txt`. The server accepts either path as a third example, and then shows that recipe. Another recipe copies a word that the file lacks, but NOTES.md puts `recipes_disagree` before `missing_part`.

**What it did.** It gave `{"reason":"missing_part","choices":["Menu_ES.txt"]}`. The file is still held, but the translator isn't told that its folder is in doubt, and taking the only choice puts it outside `Help/`. In the same plan, `Help/Terms_EN.txt` rightly gets `recipes_disagree`, with choices in and out of that folder.

### For the owner to decide
README.md or NOTES.md names each of these gaps. Each was tried, and could hurt a user.
1. **Text that the examples share goes on the next job unasked.** Two examples that end in `_März` name a July file `Menu_es_März.txt`. Two under `4411/`, with the order `PO4411`, put order `PO6003`'s file under `4411/`. Two under `from English/` put an Italian source there. Should a file be asked about if its month, source language or detail differs from one that all the examples share?
2. **A real word can be dropped unasked.** After three examples that swap a final `_EN` for the target, `Plain notes.docx` is planned as `Plain_ES.docx`.
3. **A new setting for spaces can leave a client with no recipe,** and its 204 gives no warning. With `Price list_fr.xlsx` active, `underscore` turns a planned `Menu_es.txt` into `no_recipe`. A true new example and an unchanged list of names then get 409 too. This is NOTES.md's open question.
4. **A translation of a replaced source is accepted if it names no hash.** So is one whose parameter is misspelled, as in `?sha256=` with a wrong hash, though a misspelled JSON field gets 400.
5. **A path that Windows can't save is delivered,** such as `CON/nul?.txt`.
6. **Anyone can make any account their client,** which can't leave. A stranger can also keep a core busy: after the made-up example `a` as 200 a's, a slash and 200 more, a plan of 1,000 translations with long names took 18 seconds.

### What was tried, through the built server
- README.md's three walks, bad settings for spaces, odd dates, and marks together with lower case, folders and clashes.
- 47 odd names as sources and as delivered paths, including `%2e%2e`, `;`, quotes, invisible characters and letters that grow when their case changes.
- Uploads that were empty, cut short, compressed, partial or repeated under one idempotency key. The same bytes in two folders, with one then deleted.
- A client and a stranger on the translator's routes, and one client's folder under another's id.
- 150 races of three deliveries and a change of setting, and kills during a delivery of 3,000 files. Each delivery was whole or absent, and no two files had one path.
- A delivery with the quota nearly full, and deleting it to free the room. Data from the build before details and names.
- 200 examples of about 1,000 bytes in each of seven scripts. No example took over 0.15 seconds to add. Plans and deliveries of 5,000 such paths in Hindi and Japanese took at most 3.5 seconds.

## 2027-01-09, a second look, of e878397
One new bug was found. The first review's bug is still there.

### Bug: most languages have no three-letter code, so a wrong one can be delivered unasked
**Input.** A new client has three examples from Bosnian, bs:
- `Guide.docx` as `Guide_bos-deu.docx`, for de, dated 2026-03-05
- `Price list.xlsx` as `Price list_bos-fra.xlsx`, for fr, dated 2025-11-20
- `Terms of use.pdf` as `Terms of use_bos-ita.pdf`, for it, dated 2026-07-14

A folder from Serbian, sr, for es, dated 2027-01-09, has the source `Menu.txt`. It's translated and delivered.

**Right answer.** `recipes_disagree`, with `Menu_srp-spa.txt` among its choices. README.md's table has the source or target language's three-letter code as a piece, and neither it nor NOTES.md limits that to some languages. Shared text only passes for fixed text "unless a piece could have spelled it", and `bos` is Bosnian's ISO 639-2 code. The same examples from Croatian, hr, with `hrv` for `bos`, do get that question and that choice.

**What it did.** It showed the recipe `{stem}_bos-{target iso3}{.ext}`, and delivered the Serbian job as `Menu_bos-spa.txt` with no question. The true example, `Menu.txt` as `Menu_srp-spa.txt`, then got 409 `no_recipe`.

Targets fail too, though not silently. After the same three sources from en as `Guide_deu.docx`, `Price list_fra.xlsx` and `Terms of use_ita.pdf`, `Menu.txt` for hr is planned as `Menu_hrv.txt`. For bs, mk, af, gl, ka, hy, kk, nn, ta and others it gets `missing_part` with no choice, and the advice to add it as an example. But `Menu.txt` as `Menu_mkd.txt`, for mk, gets 409 `no_recipe`. Only 49 of the two-letter languages have a code. Entering the codes as the client's names for languages is a way around it.

### For the owner to decide
Each was tried, and could hurt a user. The first review's six still stand.
1. **A stranger can pass for the translator.** `tаra`, with a Cyrillic а, can join beside `tara` and take on acme under the same label. Acme's `GET /clients` then has two entries that look alike but for their ids, and the stranger reads whatever is uploaded to the wrong one. README.md names open sign-up, but not this use of it.
2. **Correcting one delivered file destroys the whole job.** As NOTES.md says, the folder has to be deleted. That takes the client's sources, every translation and the delivery, at once and for good.
3. **A client can undo a path that was chosen by hand.** `Carta.txt` was chosen for the untranslated `Menu.txt`. The client deleted that source and uploaded it again, and it was planned as `es/Menu.txt`, with no question. Replacing the source keeps the choice.
4. **`If-Match` doesn't protect a file.** A download has an `ETag`, and a stale `If-Match` gets 412 on `GET`. But a `PUT` or `DELETE` with it gets 204, and the newer translation is lost. README.md doesn't promise that check.

### What was tried, through the built server
- A separate model of README.md's pieces and NOTES.md's reasons, over 2,413 drawn clients with details, names and each setting for spaces. It agreed on all 9,834 examples and on 14,881 of 14,896 planned files. The other 15 got `missing_part` for `recipes_disagree`, as in the first review's bug.
- Real but repetitive names, full of dates and section numbers. None was refused, and a plan of 5,000 long paths from one such example took at most 1.5 seconds.
- Uploads that were still arriving when their source was translated or deleted, their folder was delivered or deleted, or their account logged out. Each was refused.
- Downloads that were resumed after the file was replaced, or stalled while its folder was deleted. None mixed two texts or held up an upload.
- A stored file that was altered, cut short or removed, a journal that was cut short, and a second server on the same data. Each gave an error, and never wrong bytes.
- An account's 100,000th file and the next, before and after a kill. Downloading all of a delivery of 5,000 files, deleting it, and getting the disk space back.
- Repeated keys in JSON and in a query, and a path of 1,024 bytes of Korean. One of 160 syllables gets 414 if it's sent decomposed, which is unlikely to matter.
