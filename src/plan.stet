// A folder's plan says where each translation will go, and asks the translator about the rest.
part plan_claims

import error
import json { Json }
import time
import server/attachments { File }
import server/http { Request, Response, Rest, SignedIn }
import server/private_rows { Private }
import server/slots
import server/store
import server/verbs { Verbs }
import ./access { Viewer }
import ./clients
import ./examples
import ./files
import ./folders
import ./inputs
import ./naming/given { Details }
import ./naming/habits { Answer, Reason }
import ./naming/language { Language }
import ./naming/layout { Wanted }
import ./naming/paths { FilePath }
import ./naming/recipe { Example, Facts }
import ./state { database, Deliveries, Folder, Source, State }
import ./styles { Style }
import ./taken

const max_plans_at_once = 2

pub fn add_routes(edit router: http.Router<Text>) {
  // The largest plan takes a second or two, which is more than a request usually gets.
  router.with(http.Options { slow: :finish }, group => {
    group.read("GET /clients/:client/folders/:folder/plan", show)
  })

  router.write("PUT /clients/:client/folders/:folder/paths/:language/*", choose_path)
  router.write("DELETE /clients/:client/folders/:folder/paths/:language/*", forget_path)
}

// One source file in one target language.
pub data Entry { wanted: Wanted, translation: File? }

// What a plan is made from, apart from the paths that earlier deliveries have taken.
pub data Job { examples: List<Example>, entries: List<Entry> }

// It has an answer for each of the job's entries.
pub type Plan { pub readonly job: Job, pub readonly answers: List<Answer> }
  where answers.size == job.entries.size
  claim every at, entry in @job.entries {
    entry.is_answered_by(unheld(@answers[at]), @job.examples)
  }
  claim are_apart(@answers)

pub type Sources = store.Table<(Text, Text, Text), Private<Source>>

pub fn load_job(state: State, viewer: Viewer, id: Str) -> Job {
  claim succeeds == folders.is_open(state, viewer, id)
  claim if succeeds { result.is_for(state, viewer, id) }

  folder = folders.find_undelivered(state, viewer, id)
  style = styles.load(state, viewer)
  Job {
    examples: examples.active(state, viewer),
    entries: load_entries(state.sources, viewer, id, folder, style),
  }
}

// This and `settle` take one table each, so that isolation.stet's proof needn't look inside them.
fn load_entries(
  sources: Sources,
  viewer: Viewer,
  id: Str,
  folder: Folder,
  style: Style,
) -> List<Entry> {
  claim are_all_from(result, sources, viewer, id, folder, style)
  claim miss_nothing(result, sources, viewer, id, folder)
  claim are_distinct(result)

  var entries = List<Entry>()
  keys = sources.keys_in(:under((viewer.client(), id)))
  for at, key in keys {
    invariant are_all_from(entries, sources, viewer, id, folder, style)
    invariant every done in keys[..at] { has_every_language(entries, done.2, folder) }
    invariant are_distinct(entries)
    invariant every entry in entries {
      every later in keys[at..] { entry.wanted.facts.source != later.2 }
    }

    source = viewer.open(sources.get(key) else panic("its key was just listed"))
    prove key.0 == viewer.client() and key.1 == id
    entries.append(entries_of(key.2, source, folder, style))
  }

  prove every path: Text {
    if sources.row((viewer.client(), id, path)) is not none {
      keys.has((viewer.client(), id, path))
    }
  }

  entries
}

fn entries_of(path: FilePath, source: Source, folder: Folder, style: Style) -> List<Entry> {
  claim every entry in result {
    entry.wanted.facts.source == path and entry.is_from(source, folder, style)
  }

  claim has_every_language(result, path, folder)
  claim are_distinct(result)

  folder.target_languages.map(target_language => {
    facts =
      style.facts_for(path, folder.source_language, target_language, folder.date, folder.details)
    wanted = Wanted { facts, chosen_path: source.chosen_paths.get(target_language) }
    Entry { wanted, translation: source.translations.get(target_language) }
  })
}

pub fn make(state: State, viewer: Viewer, folder: Str) -> Plan {
  claim succeeds == folders.is_open(state, viewer, folder)
  claim if succeeds { result.job.is_for(state, viewer, folder) }
  claim if succeeds {
    holds_just_clashes(result.answers, state.delivered, viewer.client())
  }

  settle(load_job(state, viewer, folder), state.delivered, viewer.client())
}

fn settle(take job: Job, delivered: Deliveries, client: Str) -> Plan {
  claim identical(result.job, job)
  claim holds_just_clashes(result.answers, delivered, client)

  wanted = job.entries.map(entry => entry.wanted)
  learned = habits.learn(job.examples)
  answers = layout.arrange(learned, wanted, key => taken.has(delivered, client, key))
  prove every at, entry in job.entries {
    entry.is_answered_by(unheld(answers[at]), job.examples)
  } by {
    habits.every_answer_is_right(job.examples, entry.wanted.facts)
  }

  Plan { job, answers }
}

// Why a folder can't be delivered yet.
pub type Obstacle = no_sources | open_questions | untranslated

pub fn Plan.obstacle(self) -> Obstacle? {
  claim (result is none)
    == (@answers.size > 0 and every at, entry in @job.entries {
      @answers[at] is :path(_) and entry.translation is not none
    })

  if @answers.is_empty() { return :no_sources }
  if @answers.any(answer => answer is :ask(_)) { return :open_questions }
  if @job.entries.any(entry => entry.translation is none) { return :untranslated }
  none
}

data QuestionView { reason: Reason, advice: Text, choices: List<FilePath> }

// Its first five fields are what a new example needs, besides its delivery path.
data EntryView {
  source: Text,
  source_language: Text,
  target_language: Text,
  date: time.Date,
  details: Details,
  translated: Bool,
  chosen_by_hand: Bool,
  path: Text? = none,
  question: QuestionView? = none,
}

data PlanView is Json { ready: Bool, files: List<EntryView> }

fn Plan.view(self) -> PlanView {
  PlanView {
    ready: @obstacle() is none,
    files: List.filled_by(@answers.size, at => @job.entries[at].view(@answers[at])),
  }
}

fn Entry.view(self, answer: Answer) -> EntryView {
  Facts { source, source_language, target_language, date, details, .. } = @wanted.facts
  translated = @translation is not none
  chosen_by_hand = @wanted.chosen_path is not none
  view = EntryView {
    source,
    source_language,
    target_language,
    date,
    details,
    translated,
    chosen_by_hand,
  }

  match answer {
    :path(path) => EntryView { ..view, path }
    :ask(habits.Question { reason, choices }) => EntryView {
      ..view,
      question: QuestionView { reason, advice: reason.advice, choices },
    }
  }
}

fn show(caller: SignedIn<Text>, request: Request, client: Str, folder: Str) -> PlanView {
  in_turn(caller, () => database.read(request, state => {
    make(state, access.viewer_for(state, caller, client, :translator), folder).view()
  }))
}

// Each account has its own slots, so one that asks for many plans only keeps itself waiting.
pub fn in_turn<R>(caller: SignedIn<Text>, work: fn() -> R fails error.Error) -> R {
  slots.run_when_free("plans of {caller.id}", () => max_plans_at_once, 20s, work)
    else fail error.new(429, "your other plans are still being worked out", code: "busy")
}

data Choice is Json { path: Text }

// For a file that no recipe could explain, or one of two that a correct recipe gives the same path.
fn choose_path(
  caller: SignedIn<Text>,
  request: Request,
  client: Str,
  folder: Str,
  language: Language,
  rest: Rest,
  choice: Choice,
) -> Response {
  path = inputs.existing_path_in(rest)
  chosen = inputs.path_in_field("path", choice.path)
  database.write(request, caller, (state, tx) => {
    viewer = access.writer_for(state, tx, client, :translator)
    var source = files.find_to_translate(state, viewer, folder, path, language)
    source.chosen_paths[language] = chosen
    files.save(edit state, viewer, folder, path, source)
    http.empty(204)
  })
}

fn forget_path(
  caller: SignedIn<Text>,
  request: Request,
  client: Str,
  folder: Str,
  language: Language,
  rest: Rest,
) -> Response {
  path = inputs.existing_path_in(rest)
  database.write(request, caller, (state, tx) => {
    viewer = access.writer_for(state, tx, client, :translator)
    var source = files.find_to_translate(state, viewer, folder, path, language)
    _ = error.found(source.chosen_paths.swap_remove(language))
    files.save(edit state, viewer, folder, path, source)
    http.empty(204)
  })
}
