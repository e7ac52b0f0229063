// Everything that a councillor can talk about.

// A title is written to fit the middle of a sentence, whoever is speaking.
pub table Subject | title: Str {
  bandstand       | "the bandstand"
  allotments      | "the allotments"
  aunt_maud       | "Aunt Maud"
  bees            | "bees"
  belgium         | "Belgium"
  brass_band      | "the brass band"
  buses           | "buses"
  bypass          | "the bypass"
  canal           | "the canal"
  car_parks       | "car parks"
  cheese          | "cheese"
  clocks          | "clocks"
  cricket         | "cricket"
  custard         | "custard"
  deckchairs      | "deckchairs"
  dentist         | "the dentist"
  drains          | "drains"
  eels            | "eels"
  ferrets         | "ferrets"
  fete            | "the fete"
  fog             | "fog"
  geese           | "geese"
  hats            | "hats"
  hedgehogs       | "hedgehogs"
  jam             | "jam"
  knees           | "knees"
  ladders         | "ladders"
  library         | "the library"
  marrows         | "marrows"
  moon            | "the moon"
  moths           | "moths"
  paint           | "paint"
  pantomime       | "the pantomime"
  pigeons         | "pigeons"
  queen_victoria  | "Queen Victoria"
  rain            | "rain"
  red_lion        | "the Red Lion"
  romans          | "the Romans"
  seances         | "seances"
  sheds           | "sheds"
  submarines      | "submarines"
  tea             | "tea"
  toffee          | "toffee"
  trousers        | "trousers"
  tubas           | "tubas"
  umbrellas       | "umbrellas"
  vicar           | "the vicar"
  weddings        | "weddings"
}
