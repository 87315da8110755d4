// The map, with tonight's friendships and the latest jury's points.
import ../evening
import ../rules/broadcast { Reading }
import ../rules/countries { Country }
import ./atlas
import ./flags { Cloth }
import ./slip

const heart = "M0 7C-12-1-7-10 0-4C7-10 12-1 0 7z"

pub view Continent() {
  live jury = evening.latest?.jury

  <div class="sea">
    <svg
      viewBox="0 0 640 340"
      role="img"
      aria-label="A map, with a heart between neighbors who are friends"
    >
      for country in Country.all {
        // A click here is only a shortcut. The scoreboard's rows do the same for a keyboard.
        <polygon
          id="land-{country.name}"
          class.voting={@jury == country}
          points={atlas.outlines[Int(country)]}
          role="presentation"
          on.click={slip.open_for(country)}
          style.color={flags.color(country)}
        />
      }
      for index, border in evening.play.board.lineup.friendships key index {
        middle = atlas.crossing(border.one, border.other) else continue
        <path class="heart" d={heart} transform="translate({atlas.written(middle)})"/>
      }
      if evening.latest is some(reading) { <Flights key={reading.jury} reading={reading}/> }
      for country in Country.all { <Marker country={country}/> }
    </svg>
    <small><span>"♥"</span>" friendly neighbors"</small>
  </div>
}

view Flights(reading: Reading) {
  for country in reading.named {
    award = reading.award_to(country)
    <path
      class="flight"
      class.minor={award < 8}
      class.douze={award == 12}
      d={atlas.flight(reading.jury, country)}
      pathLength="1"
    />
  }
}

view Marker(country: Country) {
  live award = evening.latest?.award_to(country) else 0

  <g class="marker" transform="translate({atlas.written(atlas.center(country))})">
    <rect x="-16" y="-11" width="32" height="22" rx="2"/>
    <g transform="translate(-15,-10)"><Cloth country={country}/></g>
    <text class="label" y="28">{country.title}</text>
    if @award > 0 {
      <g class="given" class.douze={@award == 12}>
        <circle cx="22" cy="-10" r={if @award >= 8 { 15 } else { 11 }}/>
        <text x="22" y="-5">"{@award}"</text>
      </g>
    }
  </g>
}
