test "a tag has one spelling" {
  expect is_tag(each("de", "fil", "pt-BR", "es-419", "zh-Hant", "zh-Hant-TW"))
  expect not is_tag(each("", "d", "DE", "pt-br", "pt_BR", "de-", "zh-TW-Hant", "../x"))
}

expect Code.all.filter_map(code => spell("de-AT", code)).join(" ") == "de-AT de_AT de AT deu ger"
expect Code.all.filter_map(code => spell("es", code)).join(" ") == "es es es spa spa"
expect spell("zh-Hant", :region) is none and spell("zu", :iso3) is none
expect spell("fil", :iso3) == "fil"
