// The routes for a folder's source files and their translations. A translation is uploaded under
// its source's path, and only gets a path of its own when it's delivered.
import error
import json { Json }
import server/attachments { File }
import server/http { Request, Response, Rest, SignedIn, Stream }
import server/private_rows { Private }
import server/rules
import server/verbs { Verbs }
import ./access { Viewer }
import ./folders
import ./inputs
import ./naming/language { Language }
import ./naming/paths { FilePath }
import ./source_hash { HashQuery }
import ./state { database, Source, State }

const max_file_bytes = 256 << 20

// A folder's sources times its languages.
const max_translations = 5_000

// A file counts against whoever uploaded it, so a client can't use up their translator's room.
pub const quota = attachments.Options { max_bytes_per_owner: 3 << 30 }

pub fn add_routes(edit router: http.Router<Text>) {
  router.with(
    http.Options { max_body: max_file_bytes, stream_body: true, time_limit: 1h },
    group => {
      group.write_stream("PUT /clients/:client/folders/:folder/sources/*", upload_source)
      group.write_stream(
        "PUT /clients/:client/folders/:folder/translations/:language/*",
        upload_translation,
      )
    },
  )

  router.read("GET /clients/:client/folders/:folder/sources", list)
  router.stream("GET /clients/:client/folders/:folder/sources/*", download_source)
  router.write("DELETE /clients/:client/folders/:folder/sources/*", delete_source)
  router.stream(
    "GET /clients/:client/folders/:folder/translations/:language/*",
    download_translation,
  )
  router.write(
    "DELETE /clients/:client/folders/:folder/translations/:language/*",
    delete_translation,
  )
}

fn find(state: State, viewer: Viewer, folder: Str, path: FilePath) -> Source? {
  viewer.open(try state.sources.get((viewer.client(), folder, path)))
}

pub fn save(edit state: State, viewer: Viewer, folder: Str, path: FilePath, take source: Source) {
  state.sources.put((viewer.client(), folder, path), Private(viewer.client(), source))
}

// A source that has a translation is fixed, or the client would get a translation of its old text.
fn check_source_may_change(state: State, viewer: Viewer, folder: Str, path: FilePath) {
  languages = folders.find_undelivered(state, viewer, folder).target_languages
  if find(state, viewer, folder, path) is some(source) {
    if not source.translations.is_empty() {
      fail error.conflict("this file's translations have to be deleted first", code: "translated")
    }
  } else if state.sources.count_under((viewer.client(), folder))
      >= max_translations / languages.size {
    fail error.conflict("a folder has at most {max_translations} translations", code: "too_many")
  }
}

pub fn find_to_translate(
  state: State,
  viewer: Viewer,
  folder: Str,
  path: FilePath,
  language: Language,
) -> Source {
  if not folders.find_undelivered(state, viewer, folder).target_languages.has(language) {
    fail error.not_found("this folder isn't wanted in that language")
  }

  error.found(find(state, viewer, folder, path))
}

fn upload_source(
  caller: SignedIn<Text>,
  edit out: Stream,
  request: Request,
  client: Str,
  folder: Str,
  rest: Rest,
) {
  path = inputs.new_path_in(rest)
  attachments.receive(
    request,
    rules.caller(caller),
    database.upload_folder(),
    max_file_bytes,
    edit out,
    database,
    (state, tx) => {
      check_source_may_change(state, access.writer_for(state, tx, client, :both), folder, path)
      tx.user_id
    },
    (state, tx, file) => {
      viewer = access.writer_for(state, tx, client, :both)
      check_source_may_change(state, viewer, folder, path)
      source = find(state, viewer, folder, path) else Source { file }
      save(edit state, viewer, folder, path, Source { ..source, file })
      http.empty(204)
    },
  )
}

fn upload_translation(
  caller: SignedIn<Text>,
  edit out: Stream,
  request: Request,
  client: Str,
  folder: Str,
  language: Language,
  rest: Rest,
  query: HashQuery,
) {
  // A translation that names a hash is only saved beside a source that has it.
  claim before save(_, _, _, _, source) {
    if query.source_sha256 is some(named) { source.file.sha256 == named }
  }

  // Nor is one saved by an upload with any other parameter, which may be a mistyped hash.
  claim before save(_, _, _, _, _) {
    every name in source_hash.parameter_names(request) { name == "source_sha256" }
  }

  path = inputs.existing_path_in(rest)
  attachments.receive(
    request,
    rules.caller(caller),
    database.upload_folder(),
    max_file_bytes,
    edit out,
    database,
    // These checks run before the body is read, and again just before it's saved.
    (state, tx) => {
      viewer = access.writer_for(state, tx, client, :translator)
      source_hash.check_parameters(request)
      _ = find_to_translate(state, viewer, folder, path, language)
      tx.user_id
    },
    (state, tx, file) => {
      viewer = access.writer_for(state, tx, client, :translator)
      var source = find_to_translate(state, viewer, folder, path, language)

      // The hash isn't checked any sooner, since the source can change while the body arrives.
      query.check(source, language, file, tx)
      source.translations[language] = file
      save(edit state, viewer, folder, path, source)
      http.empty(204)
    },
  )
}

fn delete_source(
  caller: SignedIn<Text>,
  request: Request,
  client: Str,
  folder: Str,
  rest: Rest,
) -> Response {
  path = inputs.existing_path_in(rest)
  database.write(request, caller, (state, tx) => {
    viewer = access.writer_for(state, tx, client, :both)
    _ = error.found(find(state, viewer, folder, path))
    check_source_may_change(state, viewer, folder, path)
    state.sources.remove((client, folder, path))
    http.empty(204)
  })
}

fn delete_translation(
  caller: SignedIn<Text>,
  request: Request,
  client: Str,
  folder: Str,
  language: Language,
  rest: Rest,
) -> Response {
  path = inputs.existing_path_in(rest)
  database.write(request, caller, (state, tx) => {
    viewer = access.writer_for(state, tx, client, :translator)
    var source = find_to_translate(state, viewer, folder, path, language)
    _ = error.found(source.translations.swap_remove(language))
    save(edit state, viewer, folder, path, source)
    http.empty(204)
  })
}

data SourceView is Json { path: Text, bytes: Int, sha256: Text, translated_into: List<Language> }
data SourceList is Json { sources: List<SourceView> }

fn list(caller: SignedIn<Text>, request: Request, client: Str, folder: Str) -> SourceList {
  database.read(request, state => {
    viewer = access.viewer_for(state, caller, client, :both)
    _ = folders.find(state, viewer, folder)
    sources = state.sources.all().under((client, folder)).map(row => {
      Source { file, translations, .. } = viewer.open(row.value())
      SourceView {
        path: row.key().2,
        bytes: file.blob.size,
        sha256: file.sha256,
        translated_into: translations.keys(),
      }
    })

    SourceList { sources }
  })
}

fn download_source(
  caller: SignedIn<Text>,
  edit out: Stream,
  request: Request,
  client: Str,
  folder: Str,
  rest: Rest,
) {
  path = inputs.existing_path_in(rest)
  source = database.read(request, state => {
    error.found(find(state, access.viewer_for(state, caller, client, :both), folder, path))
  })

  send(request, source.file, path, edit out)
}

// The client only gets a translation in its delivery.
fn download_translation(
  caller: SignedIn<Text>,
  edit out: Stream,
  request: Request,
  client: Str,
  folder: Str,
  language: Language,
  rest: Rest,
) {
  path = inputs.existing_path_in(rest)
  source = database.read(request, state => {
    error.found(find(state, access.viewer_for(state, caller, client, :translator), folder, path))
  })

  send(request, error.found(source.translations.get(language)), path, edit out)
}

pub fn send(request: Request, file: File, path: FilePath, edit out: Stream) {
  (_, name) = paths.split(path)
  attachments.send(
    request,
    database.upload_folder(),
    file,
    "application/octet-stream",
    name,
    edit out,
  )
}
