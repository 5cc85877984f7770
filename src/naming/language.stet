// Language tags, and the ways that a file's name may spell them.

// Only the usual capitals are accepted, so two tags for one language are equal.
pub type Language = Text where is_tag(it), "must be a language tag such as de, pt-BR or zh-Hant"

fn is_tag(text: Str) -> Bool {
  match text.split('-').list() {
    [base] => is_base(base)
    [base, second] => is_base(base) and (is_script(second) or is_region(second))
    [base, script, region] => is_base(base) and is_script(script) and is_region(region)
    else => false
  }
}

fn is_base(part: [u8]) -> Bool { 2 <= part.size <= 3 and part.all(byte => byte is 'a'..='z') }

fn is_script(part: [u8]) -> Bool { part is ['A'..='Z', 'a'..='z', 'a'..='z', 'a'..='z'] }

fn is_region(part: [u8]) -> Bool {
  part is ['A'..='Z', 'A'..='Z'] | ['0'..='9', '0'..='9', '0'..='9']
}

// For zh-Hant-TW these are its language zh, its script Hant and its region TW.
pub fn subtags(tag: Language) -> List<Text> { tag.split('-').map(part => Text(part)) }

pub spec fn has_subtag(tag: Language, subtag: Text) -> Bool {
  opaque
  subtags(tag).has(subtag)
}

// For de-AT these are de-AT, de_AT, de, AT, deu and ger.
pub type Code = tag | locale | language | region | iso3 | iso3b

// Returns none if the tag has no region, or its two letters aren't a language of ISO 639-1.
pub fn spell(tag: Language, code: Code) -> Text? {
  base = tag.cut('-').0
  match code {
    :tag => tag
    :locale => tag.replace("-", "_")
    :language => base
    :region => try tag.split('-').first_where(part => is_region(part))
    :iso3 => if base.size == 3 { base } else { (try codes_by_language.get(base)).0 }
    :iso3b => if base.size == 3 { base } else { (try codes_by_language.get(base)).1 }
  }
}

// Whether the word is one of the tag's subtags or three-letter codes, in any case.
pub fn is_code(word: Str, tag: Language) -> Bool {
  codes = subtags(tag) + [Code.iso3, :iso3b].filter_map(code => spell(tag, code))
  codes.any(code => word.equals_no_case_ascii(code))
}

// The ISO 639-2 code of every language in ISO 639-1. Some have a second, bibliographic code.
const iso_639_2 = """
  aa:aar ab:abk ae:ave af:afr ak:aka am:amh an:arg ar:ara as:asm av:ava ay:aym az:aze ba:bak be:bel
  bg:bul bh:bih bi:bis bm:bam bn:ben bo:bod:tib br:bre bs:bos ca:cat ce:che ch:cha co:cos cr:cre
  cs:ces:cze cu:chu cv:chv cy:cym:wel da:dan de:deu:ger dv:div dz:dzo ee:ewe el:ell:gre en:eng
  eo:epo es:spa et:est eu:eus:baq fa:fas:per ff:ful fi:fin fj:fij fo:fao fr:fra:fre fy:fry ga:gle
  gd:gla gl:glg gn:grn gu:guj gv:glv ha:hau he:heb hi:hin ho:hmo hr:hrv ht:hat hu:hun hy:hye:arm
  hz:her ia:ina id:ind ie:ile ig:ibo ii:iii ik:ipk io:ido is:isl:ice it:ita iu:iku ja:jpn jv:jav
  ka:kat:geo kg:kon ki:kik kj:kua kk:kaz kl:kal km:khm kn:kan ko:kor kr:kau ks:kas ku:kur kv:kom
  kw:cor ky:kir la:lat lb:ltz lg:lug li:lim ln:lin lo:lao lt:lit lu:lub lv:lav mg:mlg mh:mah
  mi:mri:mao mk:mkd:mac ml:mal mn:mon mr:mar ms:msa:may mt:mlt my:mya:bur na:nau nb:nob nd:nde
  ne:nep ng:ndo nl:nld:dut nn:nno no:nor nr:nbl nv:nav ny:nya oc:oci oj:oji om:orm or:ori os:oss
  pa:pan pi:pli pl:pol ps:pus pt:por qu:que rm:roh rn:run ro:ron:rum ru:rus rw:kin sa:san sc:srd
  sd:snd se:sme sg:sag si:sin sk:slk:slo sl:slv sm:smo sn:sna so:som sq:sqi:alb sr:srp ss:ssw st:sot
  su:sun sv:swe sw:swa ta:tam te:tel tg:tgk th:tha ti:tir tk:tuk tl:tgl tn:tsn to:ton tr:tur ts:tso
  tt:tat tw:twi ty:tah ug:uig uk:ukr ur:urd uz:uzb ve:ven vi:vie vo:vol wa:wln wo:wol xh:xho yi:yid
  yo:yor za:zha zh:zho:chi zu:zul
  """

const codes_by_language: Map<Text, (Text, Text)> =
  Map.of(iso_639_2.words().list(), entry => { (entry[..2], (entry[3..6], entry.last_bytes(3))) })
