// The routes by which a translator delivers a folder, and the client collects it.
part delivery_proofs

import error
import json { Json }
import server/http { Request, Response, Rest, SignedIn, Stream }
import server/private_rows { Private }
import server/verbs { Verbs }
import ./access { Viewer }
import ./files
import ./folders
import ./inputs
import ./naming/habits { Answer }
import ./naming/paths
import ./plan { Entry, Obstacle, Plan }
import ./state { database, Delivered, DeliveredId, Deliveries, Folder, State }
import ./taken

pub fn add_routes(edit router: http.Router<Text>) {
  router.with(folders.whole_folder, group => {
    group.write("PUT /clients/:client/folders/:folder/delivery", deliver)
  })

  router.read("GET /clients/:client/folders/:folder/delivery", list)
  router.stream("GET /clients/:client/folders/:folder/delivery/*", download)
}

// Delivering a folder again does nothing, so it's safe to retry.
fn deliver(caller: SignedIn<Text>, request: Request, client: Str, folder: Str) -> Response {
  // Every other writer waits for a change, so the recipes are searched and applied before it.
  pending: Plan? = plan.in_turn(caller, () => database.read(request, state => {
    viewer = access.viewer_for(state, caller, client, :translator)
    if state.has_delivery(client, folder) { none } else { plan.make(state, viewer, folder) }
  }))

  planned = pending else return http.empty(204)
  database.write(request, caller, (state, tx) => {
    viewer = access.writer_for(state, tx, client, :translator)
    if not state.has_delivery(client, folder) { save(edit state, viewer, folder, planned, tx.now) }
    http.empty(204)
  })
}

fn save(edit state: State, viewer: Viewer, folder: Str, planned: Plan, now: Moment) {
  // Every translation in the plan is saved at its planned path, so none of them was asked about.
  claim if succeeds {
    every at, entry in planned.job.entries {
      planned.answers[at] is :path(path)
        and entry.translation is some(file)
        and state.delivered.row(id_of(viewer, folder, entry))
          == Private(viewer.client(), Delivered { path, file })
    }
  }

  // The plan is right for the folder and the examples as they are now, and not just as they were.
  claim if succeeds { planned.job.is_for(old state, viewer, folder) }

  // So the client gets each source in each language, and nothing else.
  claim if succeeds {
    folders.stored(old state, viewer, folder) is some(found) and every path: Text {
      if viewer.sees((old state).sources.row((viewer.client(), folder, path))) is some(source) {
        every language in found.target_languages {
          viewer.sees(state.delivered.row((viewer.client(), folder, path, language))) is some(saved)
            and source.translations.get(language) == saved.file
        }
      }
    }
  }

  claim if succeeds { not (old state).has_delivery(viewer.client(), folder) }
  claim every id: DeliveredId {
    identical(state.delivered.row(id), (old state).delivered.row(id))
      or any entry in planned.job.entries { id == id_of(viewer, folder, entry) }
  }

  // None of its files is at, above or below another of the client's, new or old.
  claim if succeeds { new_rows_are_apart((old state).delivered, state.delivered) }

  // A plan that's settled and still current is never refused.
  claim if planned.obstacle() is none
      and is_current(old state, viewer, folder, planned) returns true {
    succeeds
  }

  // Other folders' deliveries are left alone.
  claim every id: DeliveredId {
    (id.0 == viewer.client() and id.1 == folder)
      or identical(state.delivered.row(id), (old state).delivered.row(id))
  }

  if planned.obstacle() is some(obstacle) { fail refusal(obstacle) }
  if not is_current(state, viewer, folder, planned) {
    fail error.conflict("the plan has just changed, so look at it again", code: "plan_changed")
  }

  for at, entry in planned.job.entries {
    :path(path) = planned.answers[at] else panic("an open question is an obstacle")
    file = entry.translation else panic("a missing translation is an obstacle")
    state.delivered.insert(
      id_of(viewer, folder, entry),
      Private(viewer.client(), Delivered { path, file }),
    )
  }

  proof stay_apart(
    (old state).delivered,
    state.delivered,
    viewer.client(),
    planned.answers,
    planned.job.entries.map(entry => id_of(viewer, folder, entry)),
  )
  done = Folder { ..folders.find(state, viewer, folder), delivered_at: now }
  folders.save(edit state, viewer, folder, done)
}

fn id_of(viewer: Viewer, folder: Str, entry: Entry) -> DeliveredId {
  (viewer.client(), folder, entry.wanted.facts.source, entry.wanted.facts.target_language)
}

// Whether all that the plan's paths were worked out from is still so.
fn is_current(state: State, viewer: Viewer, folder: Str, planned: Plan) -> Bool {
  claim if succeeds and result { planned.job.is_for(state, viewer, folder) }
  claim if succeeds {
    result
      == (plan.load_job(state, viewer, folder) == planned.job and every answer in planned.answers {
        if answer is :path(path) {
          not taken.clashes(state.delivered, viewer.client(), paths.key(path))
        }
      })
  }

  job = plan.load_job(state, viewer, folder)
  proof plan.equal_job_is_for(job, planned.job, state, viewer, folder)
  job == planned.job
    and not planned.answers.any(
      answer => answer is :path(path)
        and taken.has(state.delivered, viewer.client(), paths.key(path))
    )
}

fn refusal(obstacle: Obstacle) -> error.Error {
  match obstacle {
    :no_sources => error.conflict("this folder has no files", code: "no_sources")
    :open_questions => error.conflict("answer the plan's questions first", code: "open_questions")
    :untranslated => error.conflict("some translations are missing", code: "untranslated")
  }
}

data FileView { path: Text, url: Text, source: Text, language: Text, bytes: Int, sha256: Text }
data DeliveryView is Json { delivered_at: Moment, files: List<FileView> }

fn list(caller: SignedIn<Text>, request: Request, client: Str, folder: Str) -> DeliveryView {
  database.read(request, state => {
    viewer = access.viewer_for(state, caller, client, :both)
    delivered_at = folders.find(state, viewer, folder).delivered_at
      else fail error.not_found("this folder hasn't been delivered")

    views = state.delivered.all().under((client, folder)).map(row => {
      (_, _, source, language) = row.key()
      Delivered { path, file } = viewer.open(row.value())
      encoded = path.split('/').map(name => name.percent_encode()).join("/")
      url = "/clients/{client}/folders/{folder}/delivery/{encoded}"
      FileView { path, url, source, language, bytes: file.blob.size, sha256: file.sha256 }
    })

    DeliveryView { delivered_at, files: views.sorted_by(view => view.path[..]) }
  })
}

fn download(
  caller: SignedIn<Text>,
  edit out: Stream,
  request: Request,
  client: Str,
  folder: Str,
  rest: Rest,
) {
  key = paths.key(inputs.existing_path_in(rest))
  found = database.read(request, state => {
    viewer = access.viewer_for(state, caller, client, :both)
    (id, stored) = error.found(state.delivered.find(it => it.path, (client, key)))
    if id.1 != folder { fail error.not_found() }
    viewer.open(stored)
  })

  files.send(request, found.file, found.path, edit out)
}
