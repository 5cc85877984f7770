test "a tag has one spelling" {
  expect is_tag(each("de", "fil", "pt-BR", "es-419", "zh-Hant", "zh-Hant-TW"))
  expect not is_tag(each("", "d", "DE", "pt-br", "pt_BR", "de-", "zh-TW-Hant", "../x"))
}

expect Code.all.filter_map(code => spell("de-AT", code)).join(" ") == "de-AT de_AT de AT deu ger"
expect Code.all.filter_map(code => spell("es", code)).join(" ") == "es es es spa spa"
expect spell("zh-Hant", :region) is none and spell("zz", :iso3) is none
expect spell("fil", :iso3) == "fil"

// Each tag is put together from its parts, so this knows them without taking it apart.
test "every shape of tag is accepted, split and spelled" {
  (base, iso3, iso3b) = each(("zh", "zho", "chi"), ("yue", "yue", "yue"))
  (script, region) = (each("", "Hant"), each("", "TW", "419", "030"))
  parts = [base, script, region].filter(part => part != "").map(part => Text(part))
  tag = Language.of(parts.join("-")) else panic("it wasn't accepted")

  expect subtags(tag) == parts
  expect spell(tag, :tag) == parts.join("-") and spell(tag, :locale) == parts.join("_")
  expect spell(tag, :language) == base
  expect spell(tag, :region) == if region == "" { none } else { some(Text(region)) }
  expect spell(tag, :iso3) == iso3 and spell(tag, :iso3b) == iso3b
}

// ISO 639-2's entries for the languages of ISO 639-1, with any bibliographic code after a slash.
const standard = """
  aar=aa abk=ab afr=af aka=ak amh=am ara=ar arg=an asm=as ava=av ave=ae aym=ay aze=az bak=ba bam=bm
  bel=be ben=bn bih=bh bis=bi bod/tib=bo bos=bs bre=br bul=bg cat=ca ces/cze=cs cha=ch che=ce chu=cu
  chv=cv cor=kw cos=co cre=cr cym/wel=cy dan=da deu/ger=de div=dv dzo=dz ell/gre=el eng=en epo=eo
  est=et eus/baq=eu ewe=ee fao=fo fas/per=fa fij=fj fin=fi fra/fre=fr fry=fy ful=ff gla=gd gle=ga
  glg=gl glv=gv grn=gn guj=gu hat=ht hau=ha heb=he her=hz hin=hi hmo=ho hrv=hr hun=hu hye/arm=hy
  ibo=ig ido=io iii=ii iku=iu ile=ie ina=ia ind=id ipk=ik isl/ice=is ita=it jav=jv jpn=ja kal=kl
  kan=kn kas=ks kat/geo=ka kau=kr kaz=kk khm=km kik=ki kin=rw kir=ky kom=kv kon=kg kor=ko kua=kj
  kur=ku lao=lo lat=la lav=lv lim=li lin=ln lit=lt ltz=lb lub=lu lug=lg mah=mh mal=ml mar=mr
  mkd/mac=mk mlg=mg mlt=mt mon=mn mri/mao=mi msa/may=ms mya/bur=my nau=na nav=nv nbl=nr nde=nd
  ndo=ng nep=ne nld/dut=nl nno=nn nob=nb nor=no nya=ny oci=oc oji=oj ori=or orm=om oss=os pan=pa
  pli=pi pol=pl por=pt pus=ps que=qu roh=rm ron/rum=ro run=rn rus=ru sag=sg san=sa sin=si slk/slo=sk
  slv=sl sme=se smo=sm sna=sn snd=sd som=so sot=st spa=es sqi/alb=sq srd=sc srp=sr ssw=ss sun=su
  swa=sw swe=sv tah=ty tam=ta tat=tt tel=te tgk=tg tgl=tl tha=th tir=ti ton=to tsn=tn tso=ts tuk=tk
  tur=tr twi=tw uig=ug ukr=uk urd=ur uzb=uz ven=ve vie=vi vol=vo wln=wa wol=wo xho=xh yid=yi yor=yo
  zha=za zho/chi=zh zul=zu
  """

test "any two letters have just the three-letter codes that the standard gives them" {
  expect standard.words().count() == 184 and standard.count("/") == 20
  letters = "abcdefghijklmnopqrstuvwxyz".char_list()
  for base in letters.flat_map(first => letters.map(second => "{first}{second}")) {
    codes = standard.words().filter_map(entry => entry.strip_suffix("={base}")).first()
    wanted = [codes?.first_bytes(3), codes?.last_bytes(3)].map(code => code.map(it => Text(it)))
    for rest in ["", "-Latn", "-CH"] {
      tag = Language(base + rest)
      expect (tag, [spell(tag, :iso3), spell(tag, :iso3b)]) == (tag, wanted)
    }
  }
}
