// Runs drawn steps on the server and on a plain model, for two clients of one translator. The
// proofs stop at what's saved, so this covers what the routes save and what they send. The model
// takes a file's name from `habits`, which has a model of its own.
import codec
import json
import sha256
import server/scenarios { kill, start }
import ./naming/habits
import ./naming/language { Language }
import ./naming/paths { FilePath }
import ./naming/recipe { Example }
import ./naming/samples
import ./scenes { Pair, new_pair, take_on, with_server }

with scenarios

table Name | path: FilePath {
  faq      | "Faq.md"
  nested   | "Web/Faq.md"
  terms    | "Terms of use.txt"
}

// Each clashes with another, or with a path that a recipe gives.
table Spot | path: FilePath {
  same     | "FAQ_de.md"
  above    | "web"
  below    | "Web/Faq_de.md/a"
  apart    | "Other"
}

table Target | tag: Language {
  german     | "de"
  french     | "fr"
}

// What a source says.
type Wording = draft | final

fn Wording.hash(self) -> Text { codec.hex(sha256.sha256(@name)) }

// The first two teach {folders}{stem}_{target}{.ext}, and the next two a recipe with a date. The
// last two contradict each other, and each is too repetitive to search without the one before them.
const lessons = [
  samples.example("Guide.docx", "Guide_de.docx"),
  samples.example("Old/Shop/Price list.xlsx", "Old/Shop/Price list_fr.xlsx", "fr"),
  samples.example("Guide.docx", "DE/26 Guide.docx"),
  samples.example("Old/Price list.xlsx", "FR/25 Price list.xlsx", "fr", "2025-11-20"),
  samples.example("Guide.docx", FilePath("a_".repeat(100) + "a"), "fr", "2025-11-20"),
  samples.example("a_a_a_a_a_a_a_a.a", FilePath("a_".repeat(100) + "a")),
  samples.example("a_a_a_a_a_a_a_a.a", FilePath("a_".repeat(100) + "b")),
]

type Lesson = Int where 0 <= it < 7
type Which = Int where 0 <= it < 2

type Step =
  | teach(Lesson)
  | toggle(Lesson)
  | forget(Lesson)
  | add_source(Name, Wording)
  | translate(Name)
  | translate_wording(Name, Target, Wording)
  | untranslate(Name, Target)
  | choose(Name, Target, Spot)
  | set_date
  | deliver
  | replace_folder
  | crash

data Taught { id: Text, example: Example, is_active: Bool }

data Wish {
  source: FilePath,
  wording: Wording,
  language: Language,
  contents: Text? = none,
  chosen: FilePath? = none,
}

data Given { path: Text, contents: Text }

data Job { url: Text, day: Text = "2027-03-01", wishes: List<Wish> = [], given: List<Given> = [] }

data Customer { pair: Pair, taught: List<Taught> = [], jobs: List<Job> = [] }

fn Customer.active(self) -> List<Example> {
  @taught.filter(row => row.is_active).map(row => row.example)
}

fn overlap(path: Str, other: Str) -> Bool {
  (first, second) = (path.lower_ascii() + "/", other.lower_ascii() + "/")
  first.starts_with(second) or second.starts_with(first)
}

// Each file's path, or "?" and the reason for asking.
fn Customer.plan(self, job: Job) -> List<Text> {
  learned = habits.learn(@active())
  proposed = job.wishes.map(wish => {
    if wish.chosen is some(path) { return Text(path) }
    match learned.name(samples.file(wish.source, wish.language, job.day)) {
      :path(path) => path
      :ask(question) => "?{question.reason.name}"
    }
  })

  all = proposed + @jobs.flat_map(each => each.given.map(file => file.path))
  proposed.map(path => {
    is_held = not path.starts_with("?") and all.count(other => overlap(path, other)) > 1
    if is_held { "?path_taken" } else { path }
  })
}

fn Customer.expect_as_in_model(self) {
  for job in @jobs {
    listed = @pair.client.get("{job.url}/delivery")
    shown = @pair.translator.get("{job.url}/plan")
    if job.given.is_empty() {
      expect listed.status() == 404 and shown.int_at("files.size") == job.wishes.size
      for at, path in @plan(job) {
        wish = job.wishes[at]
        expect shown.text_at("files.{at}.source") == wish.source
        expect shown.text_at("files.{at}.target_language") == wish.language
        expect shown.text_at("files.{at}.date") == job.day
        expect shown.json_at("files.{at}.translated") == "{wish.contents is not none}"
        if path.strip_prefix("?") is some(reason) {
          expect shown.text_at("files.{at}.question.reason") == reason
        } else {
          expect shown.text_at("files.{at}.path") == path
        }
      }

      expect shown.json_at("ready") == "{@obstacle(job) is none}"
    } else {
      expect shown.status() == 409 and listed.int_at("files.size") == job.given.size
      for at, file in job.given.sorted_by(file => file.path[..]) {
        expect listed.text_at("files.{at}.path") == file.path
        expect @pair.client.get(listed.text_at("files.{at}.url")).body == file.contents
      }
    }
  }
}

fn Customer.obstacle(self, job: Job) -> Text? {
  if job.wishes.is_empty() { return "no_sources" }
  if @plan(job).any(path => path.starts_with("?")) { return "open_questions" }
  if job.wishes.any(wish => wish.contents is none) { return "untranslated" }
  none
}

// Why this can't be added or restored. It can only if the search finishes and finds a recipe.
fn Customer.refusal(self, example: Example) -> Text? {
  match habits.learn(@active() + [example]) {
    :learned(_) => none
    :unknown(reason) => reason.name
  }
}

fn Customer.teach(edit self, example: Example) {
  body = json.object()
    .put("source", example.facts.source)
    .put("delivery", example.delivery)
    .put("source_language", "en")
    .put("target_language", example.facts.target_language)
    .put("date", "{example.facts.date}")
  reply = @pair.translator.post("{@pair.url}/examples", body.finish())
  if @refusal(example) is some(code) {
    expect reply.status() == 409 and reply.text_at("error") == code
  } else {
    expect reply.status() == 201
    @taught.push(Taught { id: reply.text_at("id"), example, is_active: true })
  }
}

fn Customer.toggle(edit self, at: Size) {
  row = copy @taught.get(at) else return
  body = json.object().put("active", not row.is_active).finish()
  reply = @pair.translator.patch("{@pair.url}/examples/{row.id}", body)
  if not row.is_active and @refusal(row.example) is some(code) {
    expect reply.status() == 409 and reply.text_at("error") == code
  } else {
    expect reply.status() == 200
    @taught[at].is_active = not row.is_active
  }
}

fn Customer.deliver(edit self, which: Which) {
  job = copy @jobs[which]
  reply = @pair.deliver(job.url)
  if job.given.is_empty() and @obstacle(job) is some(code) {
    expect reply.text_at("error") == code
    return
  }

  expect reply.status() == 204
  if not job.given.is_empty() { return }
  for at, path in @plan(job) {
    contents = job.wishes[at].contents else panic("that's an obstacle")
    @jobs[which].given.push(Given { path, contents })
  }
}

fn Job.add_source(edit self, pair: Pair, source: FilePath, wording: Wording) {
  is_fixed = not @given.is_empty()
    or @wishes.any(wish => wish.source == source and wish.contents is not none)
  reply = pair.client.put("{@url}/sources/{source.replace(" ", "%20")}", wording.name, :text)
  expect reply.status() == if is_fixed { 409 } else { 204 }
  if is_fixed { return }
  for edit wish in @wishes {
    if wish.source == source { wish.wording = wording }
  }

  if @wishes.any(wish => wish.source == source) { return }
  for target in Target.all { @wishes.push(Wish { source, wording, language: target.tag }) }
  @wishes.sort_by(wish => wish.source[..])
}

// Sends a request about one file in one language, and makes the change if that should be accepted.
fn Job.change(
  edit self,
  source: FilePath,
  target: Target,
  send: fn(Str) -> scenarios.Reply,
  make_edit: fn(edit Wish) -> Bool,
) {
  status = send("{target.tag}/{source.replace(" ", "%20")}").status()
  if not @given.is_empty() {
    expect status == 409
    return
  }

  at = @wishes.find_where(wish => wish.source == source and wish.language == target.tag)
  is_made = at is some(found) and make_edit(edit @wishes[found])
  expect status == if is_made { 204 } else { 404 }
}

// Uploads a translation that says which wording it's for.
fn Job.translate_wording(
  edit self,
  pair: Pair,
  source: FilePath,
  target: Target,
  wording: Wording,
) {
  contents = "{@url} {source} {target.tag} {wording.name}"
  file = "{target.tag}/{source.replace(" ", "%20")}?source_sha256={wording.hash()}"
  reply = pair.translator.put("{@url}/translations/{file}", contents, :text)
  at = @wishes.find_where(wish => wish.source == source and wish.language == target.tag)
  match at {
    _ if not @given.is_empty() => expect reply.text_at("error") == "delivered"
    none => expect reply.status() == 404
    some(found) if @wishes[found].wording != wording =>
      expect reply.status() == 409 and reply.text_at("error") == "source_changed"
    some(found) => {
      expect reply.status() == 204
      @wishes[found].contents = contents
    }
  }
}

// `count` makes each translation differ from every other.
fn Customer.take_step(edit self, which: Which, step: Step, count: Int) {
  pair = copy @pair
  url = copy @jobs[which].url
  match step {
    :teach(lesson) => @teach(lessons[lesson])
    :toggle(at) => @toggle(at)
    :forget(at) => if at < @taught.size {
      expect pair.translator.delete("{pair.url}/examples/{@taught.remove(at).id}").status() == 204
    }
    :add_source(name, wording) => @jobs[which].add_source(pair, name.path, wording)
    :translate(name) => {
      @jobs[which].add_source(pair, name.path, :draft)
      for target in Target.all {
        contents = "{url} {name.path} {target.tag} {count}"
        @jobs[which].change(
          name.path,
          target,
          file => pair.translator.put("{url}/translations/{file}", contents, :text),
          wish => {
            wish.contents = contents
            true
          },
        )
      }
    }
    :translate_wording(name, target, wording) =>
      @jobs[which].translate_wording(pair, name.path, target, wording)
    :untranslate(name, target) => @jobs[which].change(
      name.path,
      target,
      file => pair.translator.delete("{url}/translations/{file}"),
      wish => wish.contents.take() is not none,
    )
    :choose(name, target, spot) => @jobs[which].change(
      name.path,
      target,
      file => pair.translator.put(
        "{url}/paths/{file}",
        json.object().put("path", spot.path).finish(),
      ),
      wish => {
        wish.chosen = spot.path
        true
      },
    )
    :set_date => {
      day = "{2030 + count}-04-02"
      is_open = @jobs[which].given.is_empty()
      expect pair.translator.patch(url, json.object().put("date", day).finish()).status()
        == if is_open { 200 } else { 409 }
      if is_open { @jobs[which].day = day }
    }
    :deliver => @deliver(which)
    :replace_folder => {
      expect pair.translator.delete(url).status() == 204
      @jobs[which] = Job { url: pair.new_folder() }
    }
    :crash => {
      kill()
      start([])
    }
  }
}

// Both of its folders are ready to deliver, so that a few steps reach a clash.
fn new_customer(take pair: Pair, first_lesson: Int) -> Customer {
  var customer = Customer { pair }
  for lesson in lessons[first_lesson..first_lesson + 2] { customer.teach(lesson) }
  for name in [Name.faq, :nested] {
    customer.jobs.push(Job { url: customer.pair.new_folder() })
    customer.take_step(Which(customer.jobs.size - 1), :translate(name), 0)
  }

  customer
}

fn Customer.replies_to(self, reader: scenarios.TestClient) -> List<Text> {
  urls = ["examples", "recipe", "folders"].map(route => "{@pair.url}/{route}")[..]
    + @jobs.flat_map(job => ["plan", "sources", "delivery"].map(route => "{job.url}/{route}"))
  urls.map(url => reader.get(url).body)
}

// After the step, `then_deliver` tries to deliver that folder.
data Turn { customer: Which, folder: Which, step: Step, then_deliver: Bool }

test "the server agrees with a plain model, and no step shows in another client's replies" (
  turns: [Turn; 10],
) {
  set_time_limit(2m)
  with_server(() => {
    acme = new_pair()
    var customers = [new_customer(acme, 0), new_customer(take_on(acme.translator, "bolt"), 2)]
    for at, turn in turns {
      other = copy customers[1 - turn.customer]
      before = other.replies_to(acme.translator)

      edit customer = customers[turn.customer]
      customer.take_step(turn.folder, turn.step, at + 1)
      if turn.then_deliver { customer.deliver(turn.folder) }
      customer.expect_as_in_model()
      expect other.replies_to(acme.translator) == before
    }
  })
}

// The test above begins with two varied examples, so it seldom gets to ones that stop the search.
test "the server agrees with the model about repetitive examples" (choices: [u8; 12]) {
  steps: List<Step> = [
    :teach(4),
    :teach(5),
    :teach(6),
    :toggle(0),
    :toggle(1),
    :toggle(2),
    :forget(0),
    :forget(1),
  ]

  with_server(() => {
    pair = new_pair()
    var customer = Customer { pair, jobs: [Job { url: pair.new_folder() }] }
    customer.take_step(0, :translate(:faq), 0)
    for choice in choices {
      customer.take_step(0, steps[choice % steps.size], 0)
      customer.expect_as_in_model()
    }
  })
}

test "a client can't tell that the translator has another example" {
  with_server(() => {
    var customer = new_customer(new_pair(), 0)
    before = customer.replies_to(customer.pair.client)
    for step in [Step.toggle(0), :forget(1), :teach(2)] {
      customer.take_step(0, step, 0)
      expect customer.replies_to(customer.pair.client) == before
    }
  })
}
