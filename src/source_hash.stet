// A translation's upload can say which text it's for, with `?source_sha256=`. These are its checks.
import error
import url
import server/attachments { File }
import server/http { Request }
import server/saved_state { Tx }
import ./files
import ./naming/language { Language }
import ./state { Source }

pub type Sha256 = Text
  where it.size == 64 and it.bytes.all(byte => byte is '0'..='9' | 'a'..='f'),
    "must be 64 lower-case hex digits"

// An empty value is refused, since it would turn the check off.
pub data HashQuery { source_sha256: Sha256? }
pub HashQuery is http.Query { null_is_none = false }

pub fn parameter_names(request: Request) -> List<Text> {
  (_, query) = request.target().cut('?')
  url.parse_query(query else "").map(param => param.name)
}

// The library ignores a query's unknown fields, so a mistyped name would turn the check off too.
pub fn check_parameters(request: Request) {
  error.check(
    parameter_names(request).all(name => name == "source_sha256"),
    "the only query parameter that a translation may have is source_sha256",
  )
}

// Refuses the upload if it names a hash that the source doesn't have.
pub fn HashQuery.check(self, source: Source, language: Language, upload: File, tx: Tx) {
  named = @source_sha256 else return
  if named == source.file.sha256 { return }

  // Other refusals come before `source_changed`, but the store only looks at the quota of a change
  // that it's saving. So this gives its answer for it.
  if is_over_quota(tx, upload, replaced: source.translations.get(language)) {
    fail error.forbidden("over_quota", code: "over_quota")
  }

  fail error.conflict("the source has changed, so download it again", code: "source_changed")
}

fn is_over_quota(tx: Tx, upload: File, replaced: File?) -> Bool {
  freed = replaced?.blob.size else 0
  tx.files.bytes_used_by(tx.user_id) - freed + upload.blob.size > files.quota.max_bytes_per_owner
}
