// Language tags, and the ways that a file's name may spell them.

// Only the usual capitals are accepted, so two tags for one language are equal.
pub type Language = Text where is_tag(it), "must be a language tag such as de, pt-BR or zh-Hant"

fn is_tag(text: Str) -> Bool {
  match text.split('-').list() {
    [base] => is_base(base)
    [base, second] => is_base(base) and (is_script(second) or is_region(second))
    [base, script, region] => is_base(base) and is_script(script) and is_region(region)
    else => false
  }
}

fn is_base(part: [u8]) -> Bool { 2 <= part.size <= 3 and part.all(byte => byte is 'a'..='z') }

fn is_script(part: [u8]) -> Bool { part is ['A'..='Z', 'a'..='z', 'a'..='z', 'a'..='z'] }

fn is_region(part: [u8]) -> Bool {
  part is ['A'..='Z', 'A'..='Z'] | ['0'..='9', '0'..='9', '0'..='9']
}

// For zh-Hant-TW these are its language zh, its script Hant and its region TW.
pub fn subtags(tag: Language) -> List<Text> { tag.split('-').map(part => Text(part)) }

pub spec fn has_subtag(tag: Language, subtag: Text) -> Bool {
  opaque
  subtags(tag).has(subtag)
}

// For de-AT these are de-AT, de_AT, de, AT, deu and ger.
pub type Code = tag | locale | language | region | iso3 | iso3b

// Returns none if the tag has no region, or its three-letter code isn't known.
pub fn spell(tag: Language, code: Code) -> Text? {
  base = tag.cut('-').0
  match code {
    :tag => tag
    :locale => tag.replace("-", "_")
    :language => base
    :region => try tag.split('-').first_where(part => is_region(part))
    :iso3 => if base.size == 3 { base } else { (try codes_by_language.get(base)).0 }
    :iso3b => if base.size == 3 { base } else { (try codes_by_language.get(base)).1 }
  }
}

// ISO 639-2 for the languages that are most often translated. Some have a second, bibliographic
// code.
const iso_639_2 = """
  ar:ara bg:bul bn:ben ca:cat cs:ces:cze cy:cym:wel da:dan de:deu:ger el:ell:gre en:eng es:spa
  et:est eu:eus:baq fa:fas:per fi:fin fr:fra:fre ga:gle he:heb hi:hin hr:hrv hu:hun id:ind
  is:isl:ice it:ita ja:jpn ko:kor lt:lit lv:lav ms:msa:may mt:mlt nb:nob nl:nld:dut no:nor pl:pol
  pt:por ro:ron:rum ru:rus sk:slk:slo sl:slv sq:sqi:alb sr:srp sv:swe sw:swa th:tha tr:tur uk:ukr
  ur:urd vi:vie zh:zho:chi
  """

const codes_by_language: Map<Text, (Text, Text)> =
  Map.of(iso_639_2.words().list(), entry => { (entry[..2], (entry[3..6], entry.last_bytes(3))) })
