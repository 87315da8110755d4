import ../rules/countries { Country }

// Each country's main color, which is the field of its flag.
pub table color(country: Country) -> Literal {
  :aldmark  => "#d6453d"
  :brisavia => "#1fb5a8"
  :corvenna => "#8a55d9"
  :drumlia  => "#2f9e55"
  :elsinia  => "#3d62d6"
  :fjorland => "#6cc3f0"
  :galdova  => "#f2c230"
  :halcyra  => "#1c8fd6"
  :istrel   => "#f0812e"
  :jorvania => "#b02350"
  :kestria  => "#8fbf3a"
  :lumeria  => "#ef6fb2"
}

pub view Flag(country: Country) {
  <svg class="flag" viewBox="0 0 30 20" aria-hidden="true"><Cloth country={country}/></svg>
}

// A flag's shapes, 30 by 20, for use inside another drawing.
pub view Cloth(country: Country) {
  <rect width="30" height="20" fill={color(country)}/>
  for layer in layers(country) key layer.shape {
    <path d={layer.shape} fill={layer.fill}/>
  }
}

data Layer { fill: Literal, shape: Literal }

fn Layer.new(fill: Literal, shape: Literal) -> Layer { Layer { fill, shape } }

table layers(country: Country) -> List<Layer> {
  :aldmark  => [Layer("#ffd75e", "M8 0h4v8h18v4H12v8H8v-8H0V8h8z")]
  :brisavia => [Layer("#fff", "M0 20v-5L24 0h6v5L6 20z")]
  :corvenna => [Layer("#fff", "M10 0h10v20H10z"), Layer("#221a3a", "M15 5l3 5-3 5-3-5z")]
  :drumlia  => [Layer("#fff", "M0 0h3l27 18v2h-3L0 2z"), Layer("#fff", "M30 0h-3L0 18v2h3L30 2z")]
  :elsinia  => [Layer("#ffd75e", "M9 14L8 6l4 3 3-5 3 5 4-3-1 8z")]
  :fjorland => [Layer("#fff", "M0 16L9 5l6 7 5-5 10 9z"), Layer("#173a7a", "M0 15h30v5H0z")]
  :galdova  => [Layer("#c8322f", "M0 0l14 10L0 20z")]
  :halcyra  => [Layer("#fff", "M0 5q5-4 10 0t10 0 10 0v3q-5-4-10 0T10 8 0 8zM0 13q5-4 10 0t10 0 10 0v3q-5-4-10 0t-10 0-10 0z")]
  :istrel   => [Layer("#fff", "M0 7h30v6H0z"), Layer("#5a2a82", "M0 13h30v7H0z")]
  :jorvania => [Layer("#ffd75e", "M0 0h8v20H0z"), Layer("#fff", "M12 6h6l-3 9zM20 6h6l-3 9z")]
  :kestria  => [Layer("#fff", "M0 20L15 3l15 17h-7l-8-9-8 9z")]
  :lumeria  => [Layer("#fff", "M15 2l2 6 6 2-6 2-2 6-2-6-6-2 6-2z")]
}
