# Named the Way Clients Want

This is an HTTP server for a freelance translator, each of whose clients wants finished files named in a different way.

A client uploads a folder of source files, and the translator uploads the translations. The translator also gives a few *examples*, each of which pairs a past source's path with the path that it was delivered at. From those the server learns *recipes* for the client's names, such as `{stem}_{target}{.ext}`. A folder's *plan* shows where each translation will go, and asks the translator wherever the examples leave that in doubt. Once nothing is in doubt, the translator delivers the folder, and the client downloads it.

## Running it
Build the server and start it:
```sh
stet build
tmp/main
```
It listens on 127.0.0.1:8080, and keeps everything in the folder `data`. You can change those with the environment variables `HOST`, `PORT` and `DATA`. It speaks plain HTTP, so to serve other machines, put it behind a proxy with TLS and list its names in `HOSTS`.

## A first delivery
Leave a new server running, and paste this into bash in another terminal. It needs curl 7.82 or later, jq and sha256sum.
```sh
cd "$(mktemp -d)"
server=http://127.0.0.1:8080
join() { curl -fsS $server/join -d "name=$1&password=$2" | jq -r .token; }
as() { curl -fsS -H "authorization: Bearer $1" -X "$2" "$server$3" "${@:4}"; }
tara=$(join tara 'a long password') acme=$(join acme 'another long one')

# Tara takes on Acme, who uploads a folder. She translates it, and says which text it's for.
client=/clients/$(as $tara POST /clients --json '{"name":"Acme","account":"acme"}' | jq -r .id)
folder=$client/folders/$(as $acme POST $client/folders --json \
  '{"name":"Spring","source_language":"en","target_languages":["it"],"date":"2027-04-02"}' | jq -r .id)
as $acme PUT $folder/sources/Terms.txt -d 'Terms of use'
as $tara GET $folder/sources/Terms.txt -o Terms.txt
hash=$(sha256sum Terms.txt | cut -c -64)
as $tara PUT "$folder/translations/it/Terms.txt?source_sha256=$hash" -d 'Termini di utilizzo'

# One example leaves the file's path in doubt, so the plan asks.
as $tara POST $client/examples --json '{"source":"Guide.docx","delivery":"DE/Guide_2026-03.docx",
  "source_language":"en","target_language":"de","date":"2026-03-05"}' >/dev/null
as $tara GET $folder/plan | jq -r '.files[0].question.reason'

# A second one settles the recipe.
as $tara POST $client/examples --json '{"source":"Price list.xlsx","delivery":"FR/Price list_2025-11.xlsx",
  "source_language":"en","target_language":"fr","date":"2025-11-20"}' >/dev/null
as $tara GET $client/recipe | jq -r .recipe

# Tara delivers, and Acme saves the folder.
as $tara PUT $folder/delivery
as $acme GET $folder/delivery | jq -r '.files[] | "\(.url) \(.path)"' |
  while read -r url path; do as $acme GET "$url" --create-dirs -o "Spring/$path"; done
find Spring -type f
```
It prints the reason for the question, the recipe, and the file that Acme saved:
```text
recipes_disagree
{target:upper}/{stem}_{yyyy}-{mm}{.ext}
Spring/IT/Terms_2027-04.txt
```

## Order numbers, and a client's names for languages
This goes on in the same shell, for a client who wants `PO4411/German/Guide.docx`.
```sh
agency=$(join agency 'a third long one')
client=/clients/$(as $tara POST /clients --json '{"name":"Agency","account":"agency"}' | jq -r .id)
as $tara PUT $client/languages --json '{"names":{"de":"German","fr":"French","es":"Spanish"}}'

# Each example says which order it was for.
as $tara POST $client/examples --json '{"source":"Guide.docx","delivery":"PO4411/German/Guide.docx",
  "source_language":"en","target_language":"de","date":"2026-03-05","details":{"order":"PO4411"}}' >/dev/null
as $tara POST $client/examples --json '{"source":"Price list.xlsx","delivery":"B-77/French/Price list.xlsx",
  "source_language":"en","target_language":"fr","date":"2025-11-20","details":{"order":"B-77"}}' >/dev/null
as $tara GET $client/recipe | jq -r .recipe

# The agency gives the new job's number.
folder=$client/folders/$(as $agency POST $client/folders --json \
  '{"name":"Menus","source_language":"en","target_languages":["es"],"details":{"order":"PO6003"}}' | jq -r .id)
as $agency PUT $folder/sources/Menu.txt -d 'Soup'
as $tara GET $folder/plan | jq -r '.files[0].path'

# The examples don't say what their project was, so once the folder has one, the plan asks.
as $tara PATCH $folder --json '{"details":{"order":"PO6003","project":"Alps"}}' >/dev/null
as $tara GET $folder/plan | jq -r '.files[0].question.reason'
```
It prints the recipe, the planned path, and the reason for the question:
```text
{detail order}/{target name}/{stem}{.ext}
PO6003/Spanish/Menu.txt
new_detail
```
A folder or an example may have 8 `details`, each under a key of 1 to 20 letters from a to z. A client may have names for 200 language tags. Only the exact tag counts, so de's name doesn't serve de-AT, but two tags may share a name. A value or a name is put in NFC, and must then be 1 to 100 bytes, with no control character, `/`, `\` or `:`.

A recipe that copies a detail or a name only fits examples that have it, and a file that lacks it gets `missing_part`. If a folder has a detail that any active example lacks, that example may hide an old value as fixed text, so the folder's files get `new_detail`. Give the examples that detail, take it off the folder, or choose the paths by hand.

The present names apply to all of the client's examples and undelivered folders. A delivery keeps the paths that it was saved with.

## A client who takes no spaces
This goes on in the same shell, for a client who wants `Terms of use.pdf` back as `Terms_of_use_it.pdf`.
```sh
shop=$(join shop 'a fourth long one')
client=/clients/$(as $tara POST /clients --json '{"name":"Shop","account":"shop"}' | jq -r .id)
as $tara PUT $client/spaces --json '{"spaces":"underscore"}'

# The examples are learned with that setting.
as $tara POST $client/examples --json '{"source":"Price list.xlsx","delivery":"Price_list_fr.xlsx",
  "source_language":"en","target_language":"fr","date":"2025-11-20"}' >/dev/null
as $tara POST $client/examples --json '{"source":"Terms of use.pdf","delivery":"Terms_of_use_it.pdf",
  "source_language":"en","target_language":"it","date":"2026-07-14"}' >/dev/null
as $tara POST $client/examples --json '{"source":"Guide.docx","delivery":"Guide_de.docx",
  "source_language":"en","target_language":"de","date":"2026-03-05"}' >/dev/null
as $tara GET $client/recipe | jq -r .recipe

# The source keeps its own path.
folder=$client/folders/$(as $shop POST $client/folders --json \
  '{"name":"Help","source_language":"en","target_languages":["es"]}' | jq -r .id)
as $shop PUT $folder/sources/How%20to%20pay.txt -d 'By card'
as $tara GET $folder/plan | jq -r '.files[0].path'
```
It prints the recipe and the planned path:
```text
{stem}_{target}{.ext}
How_to_pay_es.txt
```
Every client starts with `keep`. With `underscore`, each space in a delivery path is written as `_`, and with `hyphen` as `-`. That's so in folders' names too, and whether the space came from the source's path, a detail or a language's name. Only the plain space, U+0020, counts, and two in a row give two marks.

The setting also applies to a question's `choices`, and to a path that's chosen by hand. Such a path is remembered as it was typed, so going back to `keep` brings its spaces back. A new setting takes effect at once on every undelivered folder, and a delivery keeps the paths that it was saved with.

An example's delivery path is taken exactly as it's given, so one with a space only fits `keep`. A new setting is never refused. If no recipe fits the active examples under it, the recipe and the plans give `no_recipe` until you retire those that are out of date, or put the setting back.

## Recipes
A recipe is a row of any number of these pieces, and each copied one may be put in lower or upper case.

| Piece | Such as |
|-|-|
| Fixed text | `_final`, `delivery/` |
| The source's folders, its name's stem or its extension | `{folders}`, `{stem}`, `{.ext}`, `{ext}` |
| One folder or word, up to the eighth from either end | `{folder 1}`, `{word -1}` |
| A run of them, less up to three at each end | `{folders 2 to -1}`, `{words 1 to -2}` |
| The source or target language | de-AT, de_AT, de, AT, deu, ger. A region may be three digits, as in es-419 |
| The client's name for either | `{source name}`, `{target name}` |
| A detail of the job, by its key | `{detail order}` |
| A part of the date | `{yyyy}`, `{yy}`, `{mm}`, `{m}`, `{dd}`, `{d}`, `{month}`, `{mon}` |

Every two-letter language of ISO 639-1 has its ISO 639-2 code, such as deu, and its bibliographic one where that differs, such as ger. Any other two letters, such as zz, have no three-letter code. A language of three letters, such as fil, uses those.

Words are split at `_`, `-`, `.` and spaces. Examples teach the most when they differ in everything: name, number of words, extension, depth, language, date and details. For a name that no recipe can spell, choose the file's path by hand.

If the last word of every active example's source name is a code for its source language, a file whose last word isn't one for its folder's gets `unlike_examples`. The same goes, separately, for the first word. A code is any part of the tag between hyphens, or either three-letter code, in any case. So after examples that swap a final `_EN` for the target's code, `Plain notes.docx` isn't named `Plain_ES.docx` unasked. That's the question's one choice. Check it, and choose a path by hand.

An example is only added or restored if the search finds a recipe for it and the active ones together. Otherwise it gets 409, with `no_recipe` if there's none, or `too_many_recipes` if they're too repetitive to search. For the first, correct it, or retire the old examples if the client's habits have changed. For the second, add a more varied example first, or retire the repetitive ones. Retiring or deleting a varied one can leave the recipe and the plan with `too_many_recipes` too.

New details for an active example are checked in the same way, and so is a new list of names if there are active examples. A refusal changes nothing.

## Limits that you could trip on
- **Text that all the examples share passes for fixed text,** unless a piece could have spelled it. If every example ends in `_März`, then so will July's file, and you won't be asked. A new month or source language isn't a reason to ask, as a new target language or detail is. These still pass for fixed text too:
  - An order number that all the examples share, if neither they nor the folder have it as a detail.
  - One that they spell differently from their detail, apart from putting it all in lower or upper case, such as `4411` for `PO4411`. A detail is only copied whole.
  - A word for the source language that isn't the client's name for its exact tag.

  So vary the examples, and read the plan before you deliver.
- **Any other word that all the examples drop still takes a file's real word with it.** Only a code for the source language, as the first or last word, is looked for. If every example drops a final `_draft`, then `Plain notes.docx` loses `notes`, and you won't be asked. Nor will you if a real word is such a code, as in `About us.docx` from en-US.
- **An example needs its two languages and its date,** or a code or a date in its path couldn't be told from fixed text.
- **A name takes the folder's `date`,** and not the day of delivery. Set it with `PATCH` if they should be the same.
- **Only spaces are replaced, and only by the client's setting.** It isn't learned from examples, so set it before you add `Price list` to `Price_list` and `Terms of use` to `Terms_of_use`. No recipe turns each `_` into `-`, or drops each space.
- **When the setting for spaces is why no recipe fits,** the advice and the 409 don't say so. They point to the examples or the names, so check the setting too.
- **No two files have the same path across all of a client's deliveries,** so they can be unpacked into one place. A second `newsletter.docx` is held until you choose another path or delete the older folder. Different clients may have equal paths.
- **Deleting a source drops the paths that were chosen for it.** The client can do that while it has no translation, and if they upload it again, the recipes name it.
- **Correcting a delivered file means deleting its folder,** with the sources and translations. Download those first, and then deliver a new folder.
- **`PUT` and `DELETE` ignore `If-Match`,** so it won't stop you from replacing or deleting a file that's newer than you think.
- **A delivery is a list of files,** each served at its path. There's no zip.
- **Names that Windows can't save are accepted,** such as `CON`, `nul.txt` and those with `*?"<>|`.
- **A path may have U+202E,** which reverses how a name is shown, and so can disguise its extension.
- **An account's name can still be close to yours.** A new one has to be ASCII, which keeps out a Cyrillic `а` for an `a`. But near misses such as `tara.` are still possible, and an older account keeps whatever name it has. A client should check the `translator` in `GET /clients` before they upload.
- **Sign-up is open.** Anyone who can reach the server may join, and may name any other account as their client without its consent. That only shares the folders that are then made for that pair. A client can't leave a translator, or free the quota that their translated sources take. Nothing limits the number of accounts, so strangers could fill the disk or the memory, or keep the cores busy with plans.

## Routes
`POST /join` and `POST /login` take a form with `name` and `password`, and return a bearer `token`, which `POST /logout` ends. Joining under a name with any character outside ASCII gets 400 and `bad_name`. An older account with such a name still logs in, and can be taken on as a client. Passwords, and the names of clients and folders, needn't be ASCII. Other bodies are JSON, apart from a file's own bytes. A refusal has an `error` code and a `message`. Apart from a translation's upload, a route ignores query parameters that it doesn't know. `GET /healthz` says whether the server is up.

Below, C is `/clients/ID` and F is `C/folders/ID`. A client gets 403 from the translator's routes, and anyone else gets 404.

| Route | For | What it does |
|-|-|-|
| `POST /clients` | anyone signed in | Takes on `{name, account}` as a client, with the caller as translator |
| `GET /clients` | both | Lists them, 100 at a time. Pass a page's `next` as `?from=` |
| `DELETE C` | translator | Drops a client who has no folders, with their examples, names and setting for spaces |
| `PUT, GET C/spaces` | translator | Sets `{spaces}` to `keep`, `underscore` or `hyphen`, or shows it |
| `PUT, GET C/languages` | translator | Replaces the client's whole list of `{names}` by language tag, or shows it |
| `POST, GET C/examples` | translator | Adds `{source, delivery, source_language, target_language, date, details?}`, or lists them |
| `PATCH, DELETE C/examples/ID` | translator | Retires or restores one with `{active}`, replaces its `{details}` or does both. Or deletes it |
| `GET C/recipe` | translator | Shows the plainest recipe that fits, or why there's none |
| `POST, GET C/folders` | both | Adds `{name, source_language, target_languages, date?, details?}`, or lists them |
| `PATCH, DELETE F` | translator | Sets its `{date}`, replaces its `{details}` or does both. Or deletes it with its files and its delivery |
| `GET F/sources` | both | Lists the source files |
| `PUT, GET, DELETE F/sources/PATH` | both | A source file |
| `PUT, GET, DELETE F/translations/LANGUAGE/PATH` | translator | Its translation, under the source's path |
| `GET F/plan` | translator | Says whether it's `ready`, and gives each file its `details` and a `path`, or a `question` with its `reason`, `advice` and `choices` |
| `PUT, DELETE F/paths/LANGUAGE/PATH` | translator | Chooses one file's `{path}` by hand, or takes that back |
| `PUT F/delivery` | translator | Delivers it, or refuses with 409 and `no_sources`, `open_questions`, `untranslated` or `plan_changed` |
| `GET F/delivery` | both | Lists the delivered files, each with its `path`, `url`, `bytes` and `sha256` |
| `GET F/delivery/PATH` | both | A delivered file, at its delivery path |

A translation's `PUT` can say which text it's for, with `?source_sha256=` and the SHA-256 of the source's bytes, in 64 lower-case hex digits. Anything else there gets 400, and so does any other query parameter, such as `?sha256=`. If the source has another hash when the upload ends, it gets 409 and `source_changed`, and nothing changes. **An upload with no parameter is unchecked,** so it's accepted even if the client has replaced the text that was translated.

A translator may have 1,000 clients, and each of those 200 examples and 2,000 folders. A folder may have 50 languages, and 5,000 translations in all. A file may take 256 MiB, and an account may upload 3 GiB in 100,000 files. A path may be 1,024 bytes and 32 names deep, with 255 bytes in a name. An account's plans and deliveries are worked out two at a time, and one that has waited 20 seconds for its turn gets 429 and `busy`.

## What's proved
NOTES.md lists the rules. What's in this section is proved for every input. The proofs take the store and the other libraries on trust, and they cover the calls that finish without a panic, and within their time and memory.

No proof covers reading a request or writing its reply. The proofs also build on some steps that are [only tested](#whats-only-tested), such as what each piece spells, which words count as codes, and how paths are evened out to be compared.

**Recipes.** A recipe is any row of the program's pieces, and it *fits* if it reproduces every active example exactly. These statements are about files whose paths weren't chosen by hand.
- The recipe that's learned fits.
- If recipes name a file without a question, every recipe that fits gives it that same path. The search leaves out no piece.
- Recipes never name a file without a question in these cases:
  - The examples are all for one other language, script or region.
  - Its folder has a detail that an active example lacks.
  - Every active example's source name ends in a code for its language and the file's doesn't, or likewise begins with one.
- If there are active examples, and they aren't too repetitive to search:
  - A file for which two recipes that fit spell different paths gets `recipes_disagree`, whatever else is in doubt.
  - If some recipe fits, all that fit spell the same usable path for a file, and none of the three cases above applies, the recipes give it that path.

**Changes to examples and names**
- Adding an example, restoring one or changing an active one's details passes its check only if a recipe then fits. So does a new list of names, if there's an active example.
- That check refuses only if no recipe fits, or the examples are too repetitive to search. It never refuses to retire an example.
- No route saves an example or a list of names by the store's `put` without that check.

**Plans and deliveries**
- A plan has each source once in each wanted language, with its own translation. It uses the folder's date, details and languages, and the client's present names and setting for spaces.
- Each planned path is the one that the translator chose, with any spaces written as the setting says. If they chose none, it's the one that the recipes give.
- A plan's recipes come from all of that client's active examples, and from no others. Adding, changing or deleting another client's example, names or setting changes nothing in it.
- While a client's setting is `underscore` or `hyphen`, no recipe spells a space for them, and no chosen path keeps one.
- No planned path clashes with another in the plan, or with one that the client has been given, and a file only gets `path_taken` for such a clash. Two paths clash if, once they're evened out, they're the same or one would be the other's folder.
- The step that delivers a plan only does so if it has no question and no missing translation, and is still up to date as it's saved. It refuses no such plan, unless it's empty. Each source's translation into each language is then saved at its planned path, and no other file is. This is a fresh plan that delivering makes, and not the last one that you read.
- A path that's accepted is relative, and has no `..` step, backslash or colon to lead it out of its folder.
- No route makes a plan without waiting for its turn.

**Accounts and uploads**
- Nobody signs up under a name that isn't ASCII.
- A translation that names a hash is only saved beside a source that has exactly that hash.
- A translation's upload saves nothing if it has any query parameter but `source_sha256`.

**Every route.** The store also checks these at every change.
- No route changes a source's text and leaves a translation beside it.
- No route adds a file to a delivery, edits one or removes just some of them, and none changes a delivered folder's sources or translations.
- No route delivers a file where another's folder is, or inside another file.
- Only a client's translator changes that client's examples, names, setting for spaces and deliveries. Only the client and their translator change the client's folders and files.
- No route drops a client and leaves their names for languages.

## What the store only checks
These aren't proved of the routes, but the store refuses any change that would break them.
- A client has no second delivered file at one path, whatever its case. NOTES.md says which letters count as one.
- No path with a space is delivered to a client whose setting is `underscore` or `hyphen`.

## What's only tested
Nothing in this section is proved.

**Requests and replies**
- A route accepts a valid request, refuses a bad one with the right code, saves nothing when it refuses, and replies with the right plan or file.
- A route reads what it was sent, including a hash and the names of a query's parameters.
- The server's plans, refusals and downloads agree with a plain model over drawn steps, and no step for one client changes another's replies (src/model.tests).
- No route shows another client's data, and a client's replies don't depend on the translator's examples, names or setting for spaces until a folder is delivered.

**Recipes**
- The pieces are those in the table above, and spell what a plain model of it does, for files of up to 11 folders and 11 words (src/naming/model.tests). That includes writing the right mark for a space. Varied examples settle each piece.
- A file's first and last words count as codes just as a plain model says, and a client who swaps such a code loses no other word unasked (src/naming/habits.tests).
- Every shape of language tag is split and spelled rightly: two or three letters, with or without a script, and with no region or one of letters or of digits. Every pair of letters has just the three-letter codes that ISO 639 gives it (src/naming/language.tests).
- Ordinary examples aren't too repetitive to search.
- A question has the right `choices`, and for names of up to 2 folders and 3 words, a disagreement shows in them. If several reasons other than `recipes_disagree` apply, it gives the first in the order that NOTES.md has.
- A recipe is written out as the table shows.
- No route gets around the check on examples and names by one of the store's other ways to edit a row.

**Paths**
- Paths are evened out before they're compared, so two that differ only in case, or in spaces around a name, clash.
- A path is put in NFC, which adds no space, and has to meet the other rules for a usable path.
- Both of two clashing files are held, and not just one.
- A delivered file can be downloaded, whichever of the marks that mean something in an address are in its name.

**Accounts, uploads and deliveries**
- An ASCII name can sign up, and an older account still works whatever its name.
- The account that takes on a client becomes the translator, and the one that it names becomes the client.
- A client can't change a translation, a chosen path or a folder's details.
- A translation is accepted if the hash that it names is its source's.
- No route but `PUT F/delivery` delivers a folder, and a delivered folder keeps its own date.
- A delivery is whole or absent after a crash, a full disk or a race with another request.

**Limits,** through the built server
- It takes the most clients and folders, the largest folders and the largest file (test/largest.py). It also takes a recipe that copies the most details and the longest names (test/most_details.py), and the largest folder of paths with spaces (test/most_spaces.py).
- Few enough of one account's plans run at once that a burst of them doesn't use up its memory (test/burst.py).
- A translation of an old text uses no quota, and gets `over_quota` first if it wouldn't fit (test/quota.py, which writes 3 GiB).

To run the proofs and then the tests, use `stet prove --thorough` and `stet test --thorough --scripts`.
