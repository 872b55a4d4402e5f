// Epithets for the routine species. None names a color, a marking or a length, so none is plainly
// at odds with its beetle's picture.
const words = """
  abdita acuta aemula aestiva affinis agilis algida aliena alticola amabilis ambigua amica amoena
  anceps antiqua aprica arborea arcana ardens arenaria arguta armata aspera astuta audax austera
  autumnalis avida barbata beata bella benigna blanda brumalis calida callida campestris canora
  casta cauta celata celeris clara comata compta concinna confusa consobrina crassa curiosa debilis
  decipiens decora delicata devia difficilis dilecta discreta diurna docilis dubia dulcis egregia
  elegans errans exilis eximia fallax fastosa felix ferox festiva fida florea formosa fortis
  fragilis frigida fugax furtiva garrula generosa gentilis glabra gloriosa grata hilaris hirsuta
  hospita humilis ignava illustris impavida incerta inclyta indocilis inepta inopinata inquieta
  insignis insolita intrepida jucunda laeta languida lapidaria lenta lepida limosa lucida
  magnifica matutina mendax mira mitis modesta molesta morosa munda muscosa mutabilis neglecta
  nitida nobilis notabilis nuda oblita odorata opaca opulenta ornata otiosa pacifica paradoxa
  patiens peregrina perplexa pertinax pigra placida pluvialis polita praecox pristina proba
  prodiga prudens pudica pulchra quieta rapax rara recondita regalis remota riparia robusta
  rustica sagax salebrosa saxatilis scabra secreta sedula segnis serena sericea serotina severa
  similis simplex sobria solitaria sollers somnolenta speciosa splendida spreta strenua suavis
  subtilis superba tacita tarda tenax tenera timida tranquilla tristis umbrosa urbana vaga
  valida velox venusta verna vetusta vicina vigil villosa vivax volans vorax
  """

const prefixes = """
  angusti brevi crassi curvi denti dilati granuli hirti laevi lati longi plani puncti rugi seti
  spini sulci tenui
  """

const endings = "collis pes ceps ventris frons tarsis cauda palpis labris coxis"

pub fn all_epithets() -> List<Text> {
  var epithets = List<Text>()
  for word in words.words() { epithets.push(word) }
  for prefix in prefixes.words() {
    for ending in endings.words() { epithets.push("{prefix}{ending}") }
  }

  epithets
}
