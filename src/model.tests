// Runs drawn steps on the server and on a plain model, for two clients of one translator. The
// proofs stop at what's saved, so this covers what the routes save and what they send. The model
// takes a file's name from `habits`, which has a model of its own.
import codec
import json
import sha256
import server/scenarios { kill, start }
import ./naming/given { Details, Names }
import ./naming/habits
import ./naming/language { Language }
import ./naming/model
import ./naming/paths { FilePath, Spaces }
import ./naming/recipe { Example, Facts }
import ./naming/samples { example }
import ./scenes { Pair, de_and_fr, in_url, is_refused, new_pair, take_on, with_server }

with scenarios

table Name | path: FilePath {
  faq      | "Faq.md"
  nested   | "Web/Faq.md"
  terms    | "Terms of use.txt"
}

// Each clashes with another, or with a path that a recipe gives.
table Spot | path: FilePath {
  same     | "FAQ_de.md"
  above    | "web"
  below    | "Web/Faq_de.md/a"
  apart    | "Other"
  spaced   | "Terms of-use_de.txt"
  marked   | "Terms_of_use_fr.txt"
}

table Target | tag: Language {
  german     | "de"
  french     | "fr"
}

// What a source says.
type Wording = draft | final

fn Wording.hash(self) -> Text { codec.hex(sha256.sha256(@name)) }

// The details that a folder or an example may be given.
table Tagging  | sent: Str {
  untagged     | `{}`
  first_order  | `{"order":"PO1"}`
  second_order | `{"order":"B-77"}`
  with_project | `{"project":"Alps","order":"PO1"}`
}

fn Tagging.details(self) -> Details {
  json.decode<Details>(@sent) catch _ { panic("those aren't details") }
}

// The lists of names that a client may be given.
table Naming  | sent: Str {
  unnamed     | `{}`
  english     | `{"de":"German","fr":"French"}`
  just_german | `{"de":"German","fr-CA":"French"}`
  shared_name | `{"fr":"German","de":"German","en":"French"}`
}

// The examples that a client may be given.
type Lesson =
  // These two teach {folders}{stem}_{target}{.ext}.
  | suffix_de
  | suffix_fr
  // These two teach a recipe with a date.
  | dated_de
  | dated_fr
  // These two teach a recipe with an order number and a language's name.
  | ordered_de
  | ordered_fr
  // Each goes with `suffix_de`, if spaces are written as underscores, as hyphens or in any way.
  | underscores_fr
  | hyphens_fr
  | spaceless_fr
  // The last two contradict each other, and each is too repetitive to search without the first.
  | varied_source
  | repetitive
  | repetitive_rival

fn Lesson.example(self) -> Example {
  match self {
    :suffix_de => example("Guide.docx", "Guide_de.docx")
    :suffix_fr => example("Old/Shop/Price list.xlsx", "Old/Shop/Price list_fr.xlsx", "fr")
    :dated_de => example("Guide.docx", "DE/26 Guide.docx")
    :dated_fr => example("Old/Price list.xlsx", "FR/25 Price list.xlsx", "fr", "2025-11-20")
    :ordered_de =>
      example("Guide.docx", "PO1/German/Guide.docx", details: Tagging.first_order.details())
    :ordered_fr => example(
      "Old/Shop/Price list.xlsx",
      "B-77/French/Old/Shop/Price list.xlsx",
      "fr",
      details: Tagging.second_order.details(),
    )
    :underscores_fr => example("Old shop/A/Price list.xlsx", "Old_shop/A/Price_list_fr.xlsx", "fr")
    :hyphens_fr => example("Old shop/A/Price list.xlsx", "Old-shop/A/Price-list_fr.xlsx", "fr")
    :spaceless_fr => example("Old/Shop/Price.list.xlsx", "Old/Shop/Price.list_fr.xlsx", "fr")
    :varied_source => example("Guide.docx", FilePath("a_".repeat(100) + "a"), "fr", "2025-11-20")
    :repetitive => example("a_a_a_a_a_a_a_a.a", FilePath("a_".repeat(100) + "a"))
    :repetitive_rival => example("a_a_a_a_a_a_a_a.a", FilePath("a_".repeat(100) + "b"))
  }
}

// A place in a client's list of examples. A step does nothing if the list is shorter.
type Position = Int where 0 <= it < 12

type Which = Int where 0 <= it < 2

type Step =
  | teach(Lesson)
  | toggle(Position)
  | forget(Position)
  | add_source(Name, Wording)
  | translate(Name)
  | translate_wording(Name, Target, Wording)
  | mistype_hash(Name, Target, Wording)
  | untranslate(Name, Target)
  | choose(Name, Target, Spot)
  | set_date
  | tag_folder(Tagging)
  | tag_example(Position, Tagging)
  | set_names(Naming)
  | set_spaces(Spaces)
  | deliver
  | replace_folder
  | crash

data Taught { id: Text, example: Example, is_active: Bool }

data Wish {
  source: FilePath,
  wording: Wording,
  language: Language,
  contents: Text? = none,
  chosen: FilePath? = none,
}

data Given { path: Text, contents: Text }

data Job {
  url: Text,
  day: Text,
  details: Details = Map(),
  wishes: List<Wish> = [],
  given: List<Given> = [],
}

// The folder is given no date, so it's dated the day on which a scene begins.
fn Job.new(pair: Pair) -> Job {
  Job { url: pair.new_folder(languages: de_and_fr, day: none), day: "2027-03-01" }
}

data Customer {
  pair: Pair,
  names: Names = Map(),
  spaces: Spaces = :keep,
  taught: List<Taught> = [],
  jobs: List<Job> = [],
}

fn Customer.named(self, facts: Facts) -> Facts {
  Facts {
    ..facts,
    source_name: @names.get("en"),
    target_name: @names.get(facts.target_language),
    spaces: @spaces,
  }
}

fn Customer.active(self) -> List<Example> {
  @taught
    .filter(row => row.is_active)
    .map(row => Example { ..row.example, facts: @named(row.example.facts) })
}

fn overlap(path: Str, other: Str) -> Bool {
  (first, second) = (path.lower_ascii() + "/", other.lower_ascii() + "/")
  first.starts_with(second) or second.starts_with(first)
}

// Each file's path, or "?" and the reason for asking.
fn Customer.plan(self, job: Job) -> List<Text> {
  learned = habits.learn(@active())
  proposed = job.wishes.map(wish => {
    if wish.chosen is some(path) { return model.marked(path, @spaces) }
    match learned.name(@named(samples.file(wish.source, wish.language, job.day, job.details))) {
      :path(path) => path
      :ask(question) => "?{question.reason.name}"
    }
  })

  all = proposed + @jobs.flat_map(each => each.given.map(file => file.path))
  proposed.map(path => {
    is_held = not path.starts_with("?") and all.count(other => overlap(path, other)) > 1
    if is_held { "?path_taken" } else { path }
  })
}

fn Customer.expect_as_in_model(self) {
  expect @pair.translator.get("{@pair.url}/languages").json_at("names") == json.encode(@names)
  expect @pair.spaces() == @spaces.name
  examples = @pair.translator.get("{@pair.url}/examples")
  for at, row in @taught {
    expect examples.json_at("examples.{at}.details") == json.encode(row.example.facts.details)
    expect examples.json_at("examples.{at}.active") == "{row.is_active}"
  }

  for job in @jobs {
    listed = @pair.client.get("{job.url}/delivery")
    shown = @pair.translator.get("{job.url}/plan")
    if job.given.is_empty() {
      expect listed.status() == 404 and shown.int_at("files.size") == job.wishes.size
      for at, path in @plan(job) {
        wish = job.wishes[at]
        expect shown.text_at("files.{at}.source") == wish.source
        expect shown.text_at("files.{at}.target_language") == wish.language
        expect shown.text_at("files.{at}.date") == job.day
        expect shown.json_at("files.{at}.details") == json.encode(job.details)
        expect shown.json_at("files.{at}.translated") == "{wish.contents is not none}"
        if path.strip_prefix("?") is some(reason) {
          expect shown.text_at("files.{at}.question.reason") == reason
          expect @spaces == :keep or not shown.json_at("files.{at}.question.choices").has(' ')
        } else {
          expect shown.text_at("files.{at}.path") == path
          expect @spaces == :keep or not path.has(' ')
        }
      }

      expect shown.json_at("ready") == "{@obstacle(job) is none}"
    } else {
      expect shown.status() == 409 and listed.int_at("files.size") == job.given.size
      for at, file in job.given.sorted_by(file => file.path[..]) {
        expect listed.text_at("files.{at}.path") == file.path
        expect @pair.client.get(listed.text_at("files.{at}.url")).body == file.contents
      }
    }
  }
}

fn Customer.obstacle(self, job: Job) -> Text? {
  if job.wishes.is_empty() { return "no_sources" }
  if @plan(job).any(path => path.starts_with("?")) { return "open_questions" }
  if job.wishes.any(wish => wish.contents is none) { return "untranslated" }
  none
}

// Why a change that's checked can't leave the client like this. If there are active examples, the
// search has to finish and find a recipe.
fn Customer.refusal(self) -> Text? {
  if @active().is_empty() { return none }
  match habits.learn(@active()) {
    :learned(_, _) => none
    :unknown(reason) => reason.name
  }
}

// Takes on a change that's checked, unless it should have been refused.
fn Customer.settle(edit self, take changed: Customer, reply: scenarios.Reply, status: Int) {
  if changed.refusal() is some(code) {
    expect is_refused(reply, 409, code)
  } else {
    expect reply.status() == status
    self = changed
  }
}

fn Customer.teach(edit self, lesson: Lesson) {
  example = lesson.example()
  body = json.object()
    .put("source", example.facts.source)
    .put("delivery", example.delivery)
    .put("source_language", "en")
    .put("target_language", example.facts.target_language)
    .put("date", "{example.facts.date}")
    .put("details", example.facts.details)
  reply = @pair.translator.post("{@pair.url}/examples", body.finish())
  id = if reply.status() == 201 { reply.text_at("id") } else { "" }
  @settle(
    Customer { ..self, taught: @taught + [Taught { id, example, is_active: true }] },
    reply,
    201,
  )
}

// `make_edit` changes the model's example, and returns the request's body.
fn Customer.patch_example(edit self, at: Size, make_edit: fn(edit Taught) -> Text) {
  if at >= @taught.size { return }
  var changed = copy self
  body = make_edit(edit changed.taught[at])
  reply = @pair.translator.patch("{@pair.url}/examples/{@taught[at].id}", body)
  if changed.taught[at].is_active {
    @settle(changed, reply, 200)
  } else {
    expect reply.status() == 200
    self = changed
  }
}

fn Customer.deliver(edit self, which: Which) {
  job = copy @jobs[which]
  reply = @pair.deliver(job.url)
  if job.given.is_empty() and @obstacle(job) is some(code) {
    expect is_refused(reply, 409, code)
    return
  }

  expect reply.status() == 204
  if not job.given.is_empty() { return }
  for at, path in @plan(job) {
    contents = job.wishes[at].contents else panic("that's an obstacle")
    @jobs[which].given.push(Given { path, contents })
  }
}

fn Job.add_source(edit self, pair: Pair, source: FilePath, wording: Wording) {
  is_fixed = not @given.is_empty()
    or @wishes.any(wish => wish.source == source and wish.contents is not none)
  reply = pair.client.put("{@url}/sources/{in_url(source)}", wording.name, :text)
  expect reply.status() == if is_fixed { 409 } else { 204 }
  if is_fixed { return }
  for edit wish in @wishes {
    if wish.source == source { wish.wording = wording }
  }

  if @wishes.any(wish => wish.source == source) { return }
  for target in Target.all { @wishes.push(Wish { source, wording, language: target.tag }) }
  @wishes.sort_by(wish => wish.source[..])
}

// Sends a request about one file in one language, and makes the change if that should be accepted.
fn Job.change(
  edit self,
  source: FilePath,
  target: Target,
  send: fn(Str) -> scenarios.Reply,
  make_edit: fn(edit Wish) -> Bool,
) {
  status = send("{target.tag}/{in_url(source)}").status()
  if not @given.is_empty() {
    expect status == 409
    return
  }

  at = @wishes.find_where(wish => wish.source == source and wish.language == target.tag)
  is_made = at is some(found) and make_edit(edit @wishes[found])
  expect status == if is_made { 204 } else { 404 }
}

// Uploads a translation that says which wording it's for.
fn Job.translate_wording(
  edit self,
  pair: Pair,
  source: FilePath,
  target: Target,
  wording: Wording,
) {
  contents = "{@url} {source} {target.tag} {wording.name}"
  file = "{target.tag}/{in_url(source)}?source_sha256={wording.hash()}"
  reply = pair.translator.put("{@url}/translations/{file}", contents, :text)
  at = @wishes.find_where(wish => wish.source == source and wish.language == target.tag)
  match at {
    _ if not @given.is_empty() => expect is_refused(reply, 409, "delivered")
    none => expect reply.status() == 404
    some(found) if @wishes[found].wording != wording =>
      expect is_refused(reply, 409, "source_changed")
    some(found) => {
      expect reply.status() == 204
      @wishes[found].contents = contents
    }
  }
}

// `count` makes each translation differ from every other.
fn Customer.take_step(edit self, which: Which, step: Step, count: Int) {
  pair = copy @pair
  url = copy @jobs[which].url
  match step {
    :teach(lesson) => @teach(lesson)
    :toggle(at) => @patch_example(at, row => {
      row.is_active = not row.is_active
      json.object().put("active", row.is_active).finish()
    })
    :tag_example(at, tagging) => @patch_example(at, row => {
      row.example.facts.details = tagging.details()
      json.object().raw("details", tagging.sent).finish()
    })
    :set_names(naming) => @settle(
      Customer { ..self, names: json.decode<Names>(naming.sent) },
      pair.set_names(naming.sent),
      204,
    )
    :set_spaces(spaces) => {
      pair.set_spaces(spaces.name)
      @spaces = spaces
    }
    :forget(at) => if at < @taught.size {
      expect pair.translator.delete("{pair.url}/examples/{@taught.remove(at).id}").status() == 204
    }
    :add_source(name, wording) => @jobs[which].add_source(pair, name.path, wording)
    :translate(name) => {
      @jobs[which].add_source(pair, name.path, :draft)
      for target in Target.all {
        contents = "{url} {name.path} {target.tag} {count}"
        @jobs[which].change(
          name.path,
          target,
          file => pair.translator.put("{url}/translations/{file}", contents, :text),
          wish => {
            wish.contents = contents
            true
          },
        )
      }
    }
    :translate_wording(name, target, wording) =>
      @jobs[which].translate_wording(pair, name.path, target, wording)
    :mistype_hash(name, target, wording) => {
      file = "{target.tag}/{in_url(name.path)}?sha256={wording.hash()}"
      expect pair.translator.put("{url}/translations/{file}", "unchecked", :text).status() == 400
    }
    :untranslate(name, target) => @jobs[which].change(
      name.path,
      target,
      file => pair.translator.delete("{url}/translations/{file}"),
      wish => wish.contents.take() is not none,
    )
    :choose(name, target, spot) => @jobs[which].change(
      name.path,
      target,
      file => pair.translator.put(
        "{url}/paths/{file}",
        json.object().put("path", spot.path).finish(),
      ),
      wish => {
        wish.chosen = spot.path
        true
      },
    )
    :set_date => {
      day = "{2030 + count}-04-02"
      is_open = @jobs[which].given.is_empty()
      expect pair.translator.patch(url, json.object().put("date", day).finish()).status()
        == if is_open { 200 } else { 409 }
      if is_open { @jobs[which].day = day }
    }
    :tag_folder(tagging) => {
      is_open = @jobs[which].given.is_empty()
      expect pair.set_details(url, tagging.sent).status() == if is_open { 200 } else { 409 }
      if is_open { @jobs[which].details = tagging.details() }
    }
    :deliver => @deliver(which)
    :replace_folder => {
      expect pair.translator.delete(url).status() == 204
      @jobs[which] = Job(pair)
    }
    :crash => {
      kill()
      start([])
    }
  }
}

// Both of its folders are ready to deliver, so that a few steps reach a clash.
fn new_customer(take pair: Pair, lessons: [Lesson]) -> Customer {
  var customer = Customer { pair }
  for lesson in lessons { customer.teach(lesson) }
  for name in [Name.faq, :nested] {
    customer.jobs.push(Job(customer.pair))
    customer.take_step(Which(customer.jobs.size - 1), :translate(name), 0)
  }

  customer
}

fn Customer.replies_to(self, reader: scenarios.TestClient) -> List<Text> {
  urls = ["examples", "languages", "spaces", "recipe", "folders"].map(
    route => "{@pair.url}/{route}"
  )[..] + @jobs.flat_map(job => ["plan", "sources", "delivery"].map(route => "{job.url}/{route}"))
  urls.map(url => reader.get(url).body)
}

// After the step, `then_deliver` tries to deliver that folder.
data Turn { customer: Which, folder: Which, step: Step, then_deliver: Bool }

test "the server agrees with a plain model, and no step shows in another client's replies" (
  turns: [Turn; 10],
) {
  set_time_limit(2m)
  with_server(() => {
    acme = new_pair()
    var customers = [
      new_customer(acme, [:suffix_de, :suffix_fr]),
      new_customer(take_on(acme.translator, "bolt"), [:dated_de, :dated_fr]),
    ]
    for at, turn in turns {
      other = copy customers[1 - turn.customer]
      before = other.replies_to(acme.translator)

      edit customer = customers[turn.customer]
      customer.take_step(turn.folder, turn.step, at + 1)
      if turn.then_deliver { customer.deliver(turn.folder) }
      customer.expect_as_in_model()
      expect other.replies_to(acme.translator) == before
    }
  })
}

// The test above begins with two varied examples, so it seldom gets to ones that stop the search.
test "the server agrees with the model about repetitive examples" (choices: [u8; 12]) {
  steps: List<Step> = [
    :teach(:varied_source),
    :teach(:repetitive),
    :teach(:repetitive_rival),
    :toggle(0),
    :toggle(1),
    :toggle(2),
    :forget(0),
    :forget(1),
  ]

  with_server(() => {
    pair = new_pair()
    var customer = Customer { pair, jobs: [Job(pair)] }
    customer.take_step(0, :translate(:faq), 0)
    for choice in choices {
      customer.take_step(0, steps[choice % steps.size], 0)
      customer.expect_as_in_model()
    }
  })
}

// Nor does it often get to recipes that copy details and names. Here both clients begin with one.
test "the server agrees with the model about details and names" (choices: [(Which, u8); 12]) {
  var steps: List<Step> = [
    :teach(:ordered_de),
    :teach(:ordered_fr),
    :toggle(0),
    :toggle(1),
    :deliver,
    :replace_folder,
    :translate(:faq),
    :crash,
  ]
  for naming in Naming.all { steps.push(:set_names(naming)) }
  for tagging in Tagging.all {
    steps.extend([:tag_folder(tagging), :tag_example(0, tagging), :tag_example(1, tagging)])
  }

  set_time_limit(2m)
  with_server(() => {
    acme = new_pair()
    var customers =
      [acme, take_on(acme.translator, "bolt")].map(pair => Customer { pair, jobs: [Job(pair)] })

    for edit customer in customers {
      for step in [
        Step.set_names(:english),
        :teach(:ordered_de),
        :teach(:ordered_fr),
        :translate(:faq),
        :tag_folder(:first_order),
      ] {
        customer.take_step(0, step, 0)
      }
    }

    for at, (which, choice) in choices {
      customers[which].take_step(0, steps[choice % steps.size], at + 1)
      for customer in customers { customer.expect_as_in_model() }
    }
  })
}

// Most settings for spaces leave the first test's examples with no recipe. These begin with one
// that fits every setting, and with files that have spaces.
test "the server agrees with the model about spaces" (choices: [(Which, Which, u8); 12]) {
  var steps: List<Step> = [
    :teach(:suffix_fr),
    :teach(:underscores_fr),
    :teach(:hyphens_fr),
    :toggle(2),
    :forget(2),
    :choose(:faq, :german, :spaced),
    :choose(:faq, :french, :marked),
    :translate(:faq),
    :translate(:terms),
    :set_names(:english),
    :deliver,
    :deliver,
    :replace_folder,
    :crash,
  ]
  for spaces in Spaces.all { steps.extend([:set_spaces(spaces), :set_spaces(spaces)]) }

  set_time_limit(2m)
  with_server(() => {
    acme = new_pair()
    var customers = [acme, take_on(acme.translator, "bolt")].map(pair => Customer {
      pair,
      jobs: [Job(pair), Job(pair)],
    })

    for edit customer in customers {
      for step in [
        Step.teach(:suffix_de),
        :teach(:spaceless_fr),
        :translate(:terms),
        :translate(:faq),
      ] {
        customer.take_step(0, step, 0)
      }

      customer.take_step(1, :translate(:terms), 0)
      expect customer.plan(customer.jobs[1]) == ["Terms of use_de.txt", "Terms of use_fr.txt"]
    }

    for at, (which, folder, choice) in choices {
      customers[which].take_step(folder, steps[choice % steps.size], at + 1)
      for customer in customers { customer.expect_as_in_model() }
    }
  })
}

test "a client can't tell that the translator has another example, other names or another setting" {
  with_server(() => {
    var customer = new_customer(new_pair(), [:suffix_de, :suffix_fr])
    before = customer.replies_to(customer.pair.client)
    for step in [
      Step.toggle(0),
      :forget(1),
      :teach(:dated_de),
      :set_names(:english),
      :tag_example(0, :first_order),
      :set_spaces(:hyphen),
    ] {
      customer.take_step(0, step, 0)
      expect customer.replies_to(customer.pair.client) == before
    }
  })
}
