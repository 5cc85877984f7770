// Steps that the routes' tests share. They run the real server on a simulated network and disk.
import json
import server/scenarios { TestClient, anonymous, as_user }
import ./main

pub fn with_server(scene: fn()) { scenarios.run(main.main, scene) }

pub fn sign_up(name: Str) -> TestClient { enter("/join", name) }

pub fn log_in(name: Str) -> TestClient { enter("/login", name) }

fn enter(route: Str, name: Str) -> TestClient {
  as_user(name).with_login(anonymous().post(route, "name={name}&password={name}+password", :form))
}

pub fn is_refused(reply: scenarios.Reply, status: Int, code: Str) -> Bool {
  reply.status() == status and reply.text_at("error") == code
}

// A translator, one of their clients, and the address of what they share.
pub data Pair { translator: TestClient, client: TestClient, url: Text }

pub fn take_on(translator: TestClient, name: Str) -> Pair {
  client = sign_up(name)
  reply = translator.post("/clients", json.object().put("name", name).put("account", name).finish())
  Pair { translator, client, url: "/clients/{reply.text_at("id")}" }
}

pub fn new_pair() -> Pair { take_on(sign_up("tara"), "acme") }

pub fn Pair.add_example(
  self,
  source: Str,
  delivery: Str,
  language: Str = "de",
  day: Str = "2026-03-05",
  details: Str? = none,
  from: Str = "en",
) -> scenarios.Reply {
  var body = json.object()
    .put("source", source)
    .put("delivery", delivery)
    .put("source_language", from)
    .put("target_language", language)
    .put("date", day)
  if details is some(text) { body = body.raw("details", text) }
  @translator.post("{@url}/examples", body.finish())
}

// Teaches the recipe {folders}{stem}_{target}{.ext}.
pub fn Pair.teach_suffixes(self) {
  expect @add_example("Guide.docx", "Guide_de.docx").status() == 201
  expect @add_example("Web/Shop/Price list.xlsx", "Web/Shop/Price list_fr.xlsx", "fr").status()
    == 201
}

// The source, language and date of three examples that differ in everything.
const varied: [(Str, Str, Str); 3] = [
  ("Guide.docx", "de", "2026-03-05"),
  ("Price list.xlsx", "fr", "2025-11-20"),
  ("Terms of use.pdf", "it", "2026-07-14"),
]

// Their deliveries for the recipe {stem}_{target}{.ext}.
pub const suffixed: [Str; 3] = ["Guide_de.docx", "Price list_fr.xlsx", "Terms of use_it.pdf"]

// Adds those with these deliveries and any orders, and returns their addresses.
pub fn Pair.teach(self, deliveries: [Str; 3], orders: [Str] = [], from: Str = "en") -> List<Text> {
  List.filled_by(3, at => {
    (source, language, day) = varied[at]
    details = orders.get(at).map(number => order(number))
    reply = @add_example(source, deliveries[at], language, day, details, from)
    expect reply.status() == 201
    "{@url}/examples/{reply.text_at("id")}"
  })
}

// Teaches the recipe {detail order}_{stem}_{target}{.ext}.
pub fn Pair.teach_orders(self) -> List<Text> {
  @teach(
    ["PO4411_Guide_de.docx", "PO5520_Price list_fr.xlsx", "B-77_Terms of use_it.pdf"],
    ["PO4411", "PO5520", "B-77"],
  )
}

// Teaches the recipe {stem}_{target}{.ext}, to a client who wants underscores for spaces.
pub fn Pair.teach_underscores(self) {
  @set_spaces("underscore")
  _ = @teach(["Guide_de.docx", "Price_list_fr.xlsx", "Terms_of_use_it.pdf"])
}

// Teaches the recipe {target}/{stem}{.ext}, by examples that fit whatever the setting for spaces.
pub fn Pair.teach_without_spaces(self) {
  for at, source in ["Guide.docx", "Price_list.xlsx", "Terms-of-use.pdf"] {
    (_, language, day) = varied[at]
    expect @add_example(source, "{language}/{source}", language, day).status() == 201
  }
}

pub const four_names = `{"de":"German","fr":"French","it":"Italian","es":"Spanish"}`

pub fn Pair.set_names(self, names: Str) -> scenarios.Reply {
  @translator.put("{@url}/languages", `{"names":` + names + "}")
}

pub fn Pair.set_spaces(self, spaces: Str) {
  body = json.object().put("spaces", spaces).finish()
  expect @translator.put("{@url}/spaces", body).status() == 204
}

pub fn Pair.spaces(self) -> Text { @translator.get("{@url}/spaces").text_at("spaces") }

pub fn order(number: Str) -> Text { json.object().put("order", number).finish() }

pub const de_and_fr: [Str; 2] = ["de", "fr"]

// The client adds a folder, whose details are given as JSON. A none isn't sent.
pub fn Pair.add_folder(
  self,
  languages: [Str] = ["es"],
  details: Str? = none,
  from: Str = "en",
  day: Str? = "2027-01-09",
) -> scenarios.Reply {
  var body = json.object()
    .put("name", "Menus")
    .put("source_language", from)
    .put("target_languages", languages.map(tag => Text(tag)))
  if day is some(text) { body = body.put("date", text) }
  if details is some(text) { body = body.raw("details", text) }
  @client.post("{@url}/folders", body.finish())
}

// Returns the address of such a folder with these sources, which say such as "a.md in en".
pub fn Pair.new_folder(
  self,
  sources: [Str] = [],
  languages: [Str] = ["es"],
  details: Str? = none,
  from: Str = "en",
  day: Str? = "2027-01-09",
  is_translated: Bool = false,
) -> Text {
  folder = "{@url}/folders/{@add_folder(languages, details, from, day).text_at("id")}"
  for source in sources {
    @upload_source(folder, source, "{source} in {from}")
    if is_translated { @translate(folder, source, languages) }
  }

  folder
}

pub fn Pair.upload_source(self, folder: Str, path: Str, text: Str) {
  expect @client.put("{folder}/sources/{in_url(path)}", text, :text).status() == 204
}

// Uploads a source's translations, which say such as "a.md in de".
pub fn Pair.translate(self, folder: Str, source: Str, languages: [Str]) {
  for language in languages {
    url = "{folder}/translations/{language}/{in_url(source)}"
    expect @translator.put(url, "{source} in {language}", :text).status() == 204
  }
}

// Every step here takes a plain path, and escapes it with this.
pub fn in_url(path: Str) -> Text { path.split('/').map(name => name.percent_encode()).join("/") }

// Each file's path in the plan, or else why it's asked about and the choices.
pub fn Pair.planned(self, folder: Str) -> List<Text> {
  plan = @translator.get("{folder}/plan")
  json.parse(plan.body).at("files").items().map(file => {
    question = file.at("question")
    file.at("path").opt_text() else "{question.at("reason").text()} {question.at("choices").json()}"
  })
}

pub fn Pair.set_details(self, url: Str, details: Str) -> scenarios.Reply {
  @translator.patch(url, `{"details":` + details + "}")
}

// Details with this many keys of 20 letters, whose values have 100 bytes.
pub fn longest_details(count: Size) -> Text {
  json.encode(
    Map.of("abcdefghi"[..count].char_list(), key => ("{key}".repeat(20), "{key}".repeat(100)))
  )
}

pub fn bad_details() -> List<Text> {
  [
    `{"Order":"PO4411"}`,
    `{"abcdefghijklmnopqrstu":"PO4411"}`,
    `{"":"PO4411"}`,
    longest_details(9),
    `{"order":""}`,
    `{"order":"` + "x".repeat(101) + `"}`,
    `{"order":"2027/14"}`,
    `{"order":"PO\u0085"}`,
    `{"order":4411}`,
    `{"order":null}`,
    `{"order":"PO1","order":"PO2"}`,
    `[["order","PO4411"]]`,
    `[]`,
    `null`,
  ]
}

pub fn Pair.choose_path(self, folder: Str, language: Str, source: Str, path: Str) {
  body = json.object().put("path", path).finish()
  expect @translator.put("{folder}/paths/{language}/{in_url(source)}", body).status() == 204
}

pub fn Pair.deliver(self, folder: Str) -> scenarios.Reply {
  @translator.put("{folder}/delivery", "")
}
