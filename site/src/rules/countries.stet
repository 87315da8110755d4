// The twelve countries, in the order in which they sang.

pub table Country | title: Str | capital: Str   | artist: Str           | song: Str {
  aldmark         | "Aldmark"  | "Vinterhavn"   | "Sigrun & the Anvils" | "Forge My Heart"
  brisavia        | "Brisavia" | "Port Zephyr"  | "Milo Gale"           | "Blown Away (Again)"
  corvenna        | "Corvenna" | "Rookhaven"    | "Lady Nocturne"       | "Feathers at Midnight"
  drumlia         | "Drumlia"  | "Ballyhoo"     | "The Seven Uncles"    | "Diddly Dai Forever"
  elsinia         | "Elsinia"  | "Ophel"        | "Prins"               | "To Be With You or Not"
  fjorland        | "Fjorland" | "Skarvik"      | "Glacier Boys"        | "Slowly, Slowly"
  galdova         | "Galdova"  | "Brasnitz"     | "Baba Turbo"          | "Hey Hey Tractor"
  halcyra         | "Halcyra"  | "Kalmos"       | "Thalia"              | "Opa, My Ocean"
  istrel          | "Istrel"   | "San Lirico"   | "Duo Dramatico"       | "Amore, Encore"
  jorvania        | "Jorvania" | "Vladgrad"     | "Count Disco"         | "Love at First Bite"
  kestria         | "Kestria"  | "Hochalm"      | "Heidi 3000"          | "Yodel in the Dark"
  lumeria         | "Lumeria"  | "Belle-Étoile" | "Céleste"             | "La La Lumière"
}

// A whole number for each country, at the index `Int(country)`.
pub type Tally = [Int; 12]

pub data Border { one: Country, other: Country }

pub fn Border.joins(self, a: Country, b: Country) -> Bool {
  (@one == a and @other == b) or (@one == b and @other == a)
}

pub table neighbors(country: Country) -> List<Country> {
  :fjorland => [:aldmark, :drumlia, :corvenna]
  :aldmark  => [:fjorland, :elsinia, :corvenna, :kestria]
  :elsinia  => [:aldmark, :kestria, :galdova]
  :drumlia  => [:fjorland, :corvenna, :brisavia]
  :corvenna => [:fjorland, :aldmark, :drumlia, :kestria, :brisavia, :lumeria]
  :kestria  => [:aldmark, :elsinia, :corvenna, :galdova, :lumeria, :istrel]
  :galdova  => [:elsinia, :kestria, :jorvania, :istrel, :halcyra]
  :jorvania => [:galdova, :halcyra]
  :brisavia => [:drumlia, :corvenna, :lumeria]
  :lumeria  => [:corvenna, :kestria, :brisavia, :istrel]
  :istrel   => [:kestria, :galdova, :lumeria, :halcyra]
  :halcyra  => [:galdova, :jorvania, :istrel]
}

// Every border, once.
pub const borders: List<Border> = Country.all.flat_map(one => {
  neighbors(one).filter(other => Int(one) < Int(other)).map(other => Border { one, other })
})

claim every a: Country {
  every b: Country { neighbors(a).has(b) == neighbors(b).has(a) }
}

expect borders.size == 23
