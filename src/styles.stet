// How one client writes things: their own names for languages, and what they want for spaces.
// languages.stet and spaces.stet have the routes that change those.
import time
import ./access { Viewer }
import ./clients
import ./languages
import ./naming/given { Details, Names }
import ./naming/language { Language }
import ./naming/paths { FilePath, Spaces }
import ./naming/recipe { Facts }
import ./state { State }

pub data Style { names: Names, spaces: Spaces }

pub spec fn stored(state: State, viewer: Viewer) -> Style? {
  Style { names: languages.stored(state, viewer), spaces: try clients.spaces_of(state, viewer) }
}

pub fn load(state: State, viewer: Viewer) -> Style {
  claim identical(stored(state, viewer), some(result))

  Style { names: languages.load(state, viewer), spaces: clients.load(state, viewer).spaces }
}

// What the recipes see of one of this client's files, whether it's an example or a new one.
pub fn Style.facts_for(
  self,
  source: FilePath,
  source_language: Language,
  target_language: Language,
  date: time.Date,
  details: Details,
) -> Facts {
  Facts {
    source,
    source_language,
    target_language,
    date,
    details,
    source_name: @names.get(source_language),
    target_name: @names.get(target_language),
    spaces: @spaces,
  }
}
