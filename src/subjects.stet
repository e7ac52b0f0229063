// Everything that a councillor can talk about.

// A full name is written to fit the middle of a sentence, whoever is speaking. The player can name
// a subject by any of its keywords, with or without a final s.
pub table Subject | full_name: Str   | keywords: Str {
  bandstand       | "the bandstand"  | "bandstand motion"
  allotments      | "the allotments" | "allotment"
  aunt_maud       | "Aunt Maud"      | "aunt auntie maud"
  bees            | "bees"           | "bee honey"
  belgium         | "Belgium"        | "belgium belgian"
  brass_band      | "the brass band" | "brass band"
  buses           | "buses"          | "bus buses"
  bypass          | "the bypass"     | "bypass"
  canal           | "the canal"      | "canal"
  car_parks       | "car parks"      | "car carpark parking"
  cheese          | "cheese"         | "cheese"
  clocks          | "clocks"         | "clock"
  cricket         | "cricket"        | "cricket"
  custard         | "custard"        | "custard"
  deckchairs      | "deckchairs"     | "deckchair deck"
  dentist         | "the dentist"    | "dentist teeth"
  drains          | "drains"         | "drain sewer"
  eels            | "eels"           | "eel"
  ferrets         | "ferrets"        | "ferret"
  fete            | "the fete"       | "fete tombola"
  fog             | "fog"            | "fog mist"
  geese           | "geese"          | "geese goose"
  hats            | "hats"           | "hat"
  hedgehogs       | "hedgehogs"      | "hedgehog"
  jam             | "jam"            | "jam"
  knees           | "knees"          | "knee"
  ladders         | "ladders"        | "ladder"
  library         | "the library"    | "library libraries book"
  marrows         | "marrows"        | "marrow"
  moon            | "the moon"       | "moon"
  moths           | "moths"          | "moth"
  paint           | "paint"          | "paint painting"
  pantomime       | "the pantomime"  | "pantomime panto"
  pigeons         | "pigeons"        | "pigeon"
  queen_victoria  | "Queen Victoria" | "queen victoria"
  rain            | "rain"           | "rain weather"
  red_lion        | "the Red Lion"   | "lion pub"
  romans          | "the Romans"     | "roman rome"
  seances         | "seances"        | "seance ghost"
  sheds           | "sheds"          | "shed"
  submarines      | "submarines"     | "submarine sub"
  tea             | "tea"            | "tea urn"
  toffee          | "toffee"         | "toffee"
  trousers        | "trousers"       | "trouser"
  tubas           | "tubas"          | "tuba"
  umbrellas       | "umbrellas"      | "umbrella brolly"
  vicar           | "the vicar"      | "vicar"
  weddings        | "weddings"       | "wedding marriage"
}

pub fn names_of(subjects: [Subject]) -> Text {
  subjects.map(subject => subject.full_name).join(", ")
}
