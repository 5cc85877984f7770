test "a tag has one spelling" {
  expect is_tag(each("de", "fil", "pt-BR", "es-419", "zh-Hant", "zh-Hant-TW"))
  expect not is_tag(each("", "d", "DE", "pt-br", "pt_BR", "de-", "zh-TW-Hant", "../x"))
}

expect Code.all.filter_map(code => spell("de-AT", code)).join(" ") == "de-AT de_AT de AT deu ger"
expect Code.all.filter_map(code => spell("es", code)).join(" ") == "es es es spa spa"
expect spell("zh-Hant", :region) is none and spell("zu", :iso3) is none
expect spell("fil", :iso3) == "fil"

// Each tag is put together from its parts, so this knows them without taking it apart.
test "every shape of tag is accepted, split and spelled" {
  (base, iso3, iso3b) = each(("zh", "zho", "chi"), ("yue", "yue", "yue"))
  (script, region) = (each("", "Hant"), each("", "TW", "419", "030"))
  parts = [base, script, region].filter(part => part != "").map(part => Text(part))
  tag = Language.of(parts.join("-")) else panic("it wasn't accepted")

  expect subtags(tag) == parts
  expect spell(tag, :tag) == parts.join("-") and spell(tag, :locale) == parts.join("_")
  expect spell(tag, :language) == base
  expect spell(tag, :region) == if region == "" { none } else { some(Text(region)) }
  expect spell(tag, :iso3) == iso3 and spell(tag, :iso3b) == iso3b
}
