import json
import tasks
import unicode
import server/scenarios {
  TestClient, becomes_true, count_files_containing, power_loss, start, wait,
}
import ./scenes { de_and_fr, is_refused, new_pair, sign_up, take_on, with_server }

with scenarios

test "a source is kept byte for byte through a power loss, however its name is spelled" {
  with_server(() => {
    pair = new_pair()
    folder = pair.new_folder(languages: de_and_fr)
    contents: List<u8> = [0, 255, 13, 10]
    expect pair.client.call_with_bytes("PUT", "{folder}/sources/a%20b/e%CC%81.bin", contents)
        .status()
      == 204

    power_loss()
    start([])
    expect pair.translator.get("{folder}/sources").text_at("sources.0.path") == "a b/é.bin"
    expect pair.translator.get("{folder}/sources/a%20b/%C3%A9.bin").bytes() == contents
    expect pair.client.put("{folder}/sources/C:evil", "", :text).status() == 400
  })
}

test "every route takes the same paths, however they're spelled" {
  (path, is_usable) = each(
    ("é".repeat(127) + "a", true),
    ("é".repeat(128), false),
    ("{"é".repeat(101)}a/".repeat(5) + "éé", true),
    ("{"é".repeat(101)}a/".repeat(5) + "ééa", false),
    ("a:é", false),
    ("a\u{85}é", false),
  )

  spelled = if each(false, true) { unicode.nfd(path) } else { path }
  with_server(() => {
    pair = new_pair()
    folder = pair.new_folder(["a"], de_and_fr, is_translated: true)
    address = spelled.percent_encode(ascii_set("/ae"))
    choice = json.object().put("path", spelled).finish()
    statuses = [
      pair.client.put("{folder}/sources/{address}", "", :text).status(),
      pair.translator.put("{folder}/paths/de/a", choice).status(),
      pair.add_example(spelled, "b").status(),
      take_on(pair.translator, "bolt").add_example("b", spelled).status(),
    ]

    expect statuses == if is_usable { [204, 204, 201, 201] } else { [400, 400, 400, 400] }
  })
}

test "a translation needs its source and a wanted language, and the client can't touch it" {
  with_server(() => {
    pair = new_pair()
    folder = pair.new_folder(["a.md"], de_and_fr, is_translated: true)
    expect pair.translator.put("{folder}/translations/de/b.md", "", :text).status() == 404
    expect pair.translator.put("{folder}/translations/it/a.md", "", :text).status() == 404

    draft = "{folder}/translations/de/a.md"
    expect pair.client.get(draft).status() == 403
    expect pair.client.put(draft, "forged", :text).status() == 403
    expect pair.client.delete(draft).status() == 403
    expect pair.translator.get(draft).body == "a.md in de"
  })
}

test "a source can't change while it has a translation" {
  with_server(() => {
    pair = new_pair()
    folder = pair.new_folder(["a.md"], de_and_fr, is_translated: true)
    source = "{folder}/sources/a.md"
    for language in ["de", "fr"] {
      expect is_refused(pair.client.put(source, "new", :text), 409, "translated")
      expect is_refused(pair.client.delete(source), 409, "translated")
      expect pair.translator.delete("{folder}/translations/{language}/a.md").status() == 204
    }

    expect pair.client.put(source, "new", :text).status() == 204
    expect pair.client.get(source).body == "new"
    expect pair.client.delete(source).status() == 204
    expect pair.client.get(source).status() == 404
  })
}

test "a deleted folder's files are gone" {
  with_server(() => {
    pair = new_pair()
    folder = pair.new_folder(["a.md"], de_and_fr, is_translated: true)
    expect pair.translator.delete(folder).status() == 204
    expect pair.translator.get("{folder}/sources/a.md").status() == 404
  })
}

const old_terms = "Pay in 30 days"
const new_terms = "Pay in 14 days"
const old_hash = "9f826f4a12f5cc2092afc318162ff448ae78a26cb187247ca0473b8e045f29c2"
const new_hash = "c9a1c7afb06e8d42afdb902394733b47160fe673a1cb560cac93bfdbba07cab9"

fn translate_terms(caller: TestClient, folder: Str, hash: Str, text: Str) -> scenarios.Reply {
  caller.put("{folder}/translations/de/Terms.txt?source_sha256={hash}", text, :text)
}

test "a translation of a source's old text is refused, and an earlier one stays" {
  with_server(() => {
    pair = new_pair()
    folder = pair.new_folder(languages: de_and_fr)
    pair.upload_source(folder, "Terms.txt", old_terms)
    pair.upload_source(folder, "Terms.txt", new_terms)
    expect is_refused(
      translate_terms(pair.translator, folder, old_hash, "30 Tage"),
      409,
      "source_changed",
    )
    expect pair.translator.get("{folder}/plan").json_at("files.0.translated") == "false"
    expect translate_terms(pair.translator, folder, new_hash, "14 Tage").status() == 204

    draft = "{folder}/translations/de/Terms.txt"
    expect is_refused(
      translate_terms(pair.translator, folder, old_hash, "30 Tage"),
      409,
      "source_changed",
    )
    expect pair.translator.get(draft).body == "14 Tage"
    expect translate_terms(pair.client, folder, old_hash, "30 Tage").status() == 403
    expect pair.translator.put(draft, "unchecked", :text).status() == 204
  })
}

test "a source that's uploaded again with the same text hasn't changed" {
  with_server(() => {
    pair = new_pair()
    folder = pair.new_folder(languages: de_and_fr)
    pair.upload_source(folder, "Terms.txt", old_terms)
    pair.upload_source(folder, "Terms.txt", old_terms)
    expect translate_terms(pair.translator, folder, old_hash, "30 Tage").status() == 204
  })
}

test "a translation is refused if its source is replaced during the upload" {
  with_server(() => {
    pair = new_pair()
    folder = pair.new_folder(languages: de_and_fr)
    pair.upload_source(folder, "Terms.txt", old_terms)
    (reply, _) = tasks.all(
      () => translate_terms(pair.translator.with_slow_body(10s), folder, old_hash, "30 Tage"),
      () => {
        wait(5s)
        pair.upload_source(folder, "Terms.txt", new_terms)
      },
    )

    expect is_refused(reply, 409, "source_changed")
    expect pair.translator.get("{folder}/translations/de/Terms.txt").status() == 404
  })
}

test "whatever the client does during an upload, it's judged by the source as it is at the end" {
  (first, is_deleted) = (each(old_terms, new_terms), each(false, true))
  last: Text? = each(none, some(Text(old_terms)), some(Text(new_terms)))
  with_server(() => {
    pair = new_pair()
    folder = pair.new_folder(languages: de_and_fr)
    pair.upload_source(folder, "Terms.txt", first)
    (reply, _) = tasks.all(
      () => translate_terms(pair.translator.with_slow_body(10s), folder, old_hash, "30 Tage"),
      () => {
        wait(5s)
        if is_deleted {
          expect pair.client.delete("{folder}/sources/Terms.txt").status() == 204
        }

        if last is some(text) { pair.upload_source(folder, "Terms.txt", text) }
      },
    )

    source = pair.client.get("{folder}/sources/Terms.txt")
    saved = pair.translator.get("{folder}/translations/de/Terms.txt")
    if source.status() == 404 {
      expect reply.status() == 404 and saved.status() == 404
    } else if source.body == old_terms {
      expect reply.status() == 204 and saved.body == "30 Tage"
    } else {
      expect is_refused(reply, 409, "source_changed") and saved.status() == 404
    }
  })
}

test "of a translation and a new source that are sent at once, one is refused" {
  with_server(() => {
    pair = new_pair()
    folder = pair.new_folder(languages: de_and_fr)
    pair.upload_source(folder, "Terms.txt", old_terms)
    statuses = simulate(only: [], () => tasks.map_index(2, i => {
      if i == 0 {
        return translate_terms(pair.translator, folder, old_hash, "30 Tage").status()
      }

      pair.client.put("{folder}/sources/Terms.txt", new_terms, :text).status()
    }))

    expect statuses.sorted() == [204, 409]
  })
}

test "a refused translation isn't kept on the disk" {
  with_server(() => {
    pair = new_pair()
    folder = pair.new_folder(languages: de_and_fr)
    pair.upload_source(folder, "Terms.txt", new_terms)
    expect translate_terms(pair.translator, folder, new_hash, "14 Tage").status() == 204
    expect is_refused(
      translate_terms(pair.translator, folder, old_hash, "30 Tage"),
      409,
      "source_changed",
    )
    expect becomes_true(1m, () => count_files_containing("30 Tage") == 0)
    expect count_files_containing("14 Tage") == 1
  })
}

test "a source's hash is 64 lower-case hex digits" {
  with_server(() => {
    pair = new_pair()
    folder = pair.new_folder(languages: de_and_fr)
    pair.upload_source(folder, "Terms.txt", old_terms)
    short = old_hash[1..]
    for hash in ["abc", "", short, "{old_hash}0", "{short}g", old_hash.upper_ascii()] {
      expect translate_terms(pair.translator, folder, hash, "30 Tage").status() == 400
    }

    expect pair.translator.get("{folder}/translations/de/Terms.txt").status() == 404
  })
}

fn is_refused_for_query(reply: scenarios.Reply) -> Bool {
  reply.status() == 400 and reply.text_at("message").contains("source_sha256")
}

test "a hash under a mistyped name is refused, and isn't taken for no hash" {
  with_server(() => {
    pair = new_pair()
    folder = pair.new_folder(languages: de_and_fr)
    pair.upload_source(folder, "Terms.txt", new_terms)
    expect translate_terms(pair.translator, folder, new_hash, "one").status() == 204

    draft = "{folder}/translations/de/Terms.txt"
    for query in [
      "sha256={new_hash}",
      "source_sha={new_hash}",
      "SOURCE_SHA256={new_hash}",
      "source_sha256={new_hash}&x=1",
    ] {
      expect is_refused_for_query(pair.translator.put("{draft}?{query}", "two", :text))
      expect pair.translator.get(draft).body == "one"
    }

    expect pair.client.put("{draft}?sha256={new_hash}", "two", :text).status() == 403
    expect sign_up("eve").put("{draft}?sha256={new_hash}", "two", :text).status() == 404
    expect pair.translator.put(draft, "two", :text).status() == 204
  })
}

// How an upload's query may spell a parameter's name. Only the first two are the hash's.
table ParamName | sent: Str {
  exact         | "source_sha256"
  escaped       | "source%5Fsha256"
  short         | "sha256"
  capital       | "Source_sha256"
  dashed        | "source-sha256"
  padded        | "source_sha256+"
  listed        | "source_sha256%5B%5D"
  two_marks     | "?source_sha256"
  joined        | "x;source_sha256"
  unreadable    | "%FF"
  blank         | ""
}

table ParamValue | sent: Str {
  current        | "={new_hash}"
  stale          | "={old_hash}"
  empty          | "="
  missing        | ""
}

test "an upload is saved just if its query says nothing, or only the source's hash" (
  queries: [[(ParamName, ParamValue)?; 2]; 8],
) {
  with_server(() => {
    pair = new_pair()
    folder = pair.new_folder(languages: de_and_fr)
    pair.upload_source(folder, "Terms.txt", new_terms)
    draft = "{folder}/translations/de/Terms.txt"
    for at, query in queries {
      drawn = query.filter_map(param => param)
      text = drawn.map(((name, value)) => "{name.sent}{value.sent}").join("&")
      params = drawn.filter(param => param is not (:blank, :missing))
      reply = pair.translator.put("{draft}?{text}", "draft {at}", :text)
      match params {
        [] | [(:exact | :escaped, :current)] => expect reply.status() == 204
        [(:exact | :escaped, :stale)] => expect is_refused(reply, 409, "source_changed")
        else => expect is_refused_for_query(reply)
      }

      expect (pair.translator.get(draft).body == "draft {at}") == (reply.status() == 204)
    }
  })
}

test "a malformed hash gets 400 whoever sends it, and a source's upload ignores its query" {
  with_server(() => {
    pair = new_pair()
    folder = pair.new_folder(["Menu.txt"])
    draft = "{folder}/translations/es/Menu.txt"
    for caller in [pair.translator, pair.client, sign_up("eve")] {
      expect caller.put("{draft}?source_sha256=abc", "Sopa", :text).status() == 400
    }

    expect pair.client.put("{folder}/sources/Menu.txt?sha256=abc", "Stew", :text).status() == 204
    expect pair.client.get("{folder}/sources/Menu.txt").body == "Stew"
  })
}
