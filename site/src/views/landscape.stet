// The ground and the water, as layers of the map.
import ../contours { Field }
import ../flood { Flood }
import ../geometry { map_height, map_width, unit }
import ../grid { Heights }
import ../shading
import ../units

const contour_levels = [
  0, 50, 75, 100, 125, 150, 175, 200, 225, 250, 275, 300, 350, 400, 500, 600, 800, 1200, 2000,
]

// Low ground is green, and it turns to sand and then to brown as it rises.
fn band_color(band: Int) -> (Int, Int, Int) {
  if band <= 7 {
    (112 - band * 8, 26 + band * 4, 74 + band * 2)
  } else {
    (56 - (band - 7) * 3, 54 - (band - 7) * 2, 88 - (band - 7) * 3)
  }
}

pub view Ground(ground: Heights) {
  live field = Field(square => ground[square])

  <rect class="seabed" width={map_width} height={map_height}/>
  for band, level in contour_levels key level {
    (hue, saturation, lightness) = band_color(band)
    <path
      class="band"
      class.whole-meter={level % 100 == 0}
      fill="hsl({hue} {saturation}% {lightness}%)"
      d={@field.path_above(level)}
    />
  }
}

// While the surge is played, `front` says how far it has come.
pub view Water(flood: Flood, ground: Heights, front: Int?) {
  live depths = Field(square => shading.flood_depth(flood, ground, square))
  live so_far = if front is some(distance) {
    Field(square => shading.surge_depth(flood, ground, square, distance))
  } else {
    @depths
  }

  live kept_dry = Field(square => shading.kept_dry_depth(flood, ground, square))

  <defs>
    <pattern
      id="hatching"
      width="14"
      height="14"
      patternUnits="userSpaceOnUse"
      patternTransform="rotate(45)"
    >
      <rect class="hatch" width="4" height="14"/>
    </pattern>
    <pattern id="waves" width="150" height="84" patternUnits="userSpaceOnUse">
      <path class="wave" d="M10 20q8-8 16 0t16 0t16 0M85 62q8-8 16 0t16 0t16 0"/>
    </pattern>
  </defs>
  <path class="dry-ground" fill="url(#hatching)" d={@kept_dry.path_above(0)}/>
  <path class="flood" d={@so_far.path_above(0)}/>
  for deeper in [50, 100] { <path class="deeper" d={@so_far.path_above(deeper)}/> }

  // The sea at its normal level is as deep as the surge is high.
  sea = @depths.path_above(flood.level)

  <path class="sea" d={sea}/>
  <path fill="url(#waves)" d={sea}/>
}

pub view Legend() {
  <ul class="legend" aria-label="Legend">
    <li>
      "Ground 0 m"
      <span class="ramp">
        for band, level in contour_levels key level {
          if level > 400 { continue }
          (hue, saturation, lightness) = band_color(band)
          <i style.background-color="hsl({hue} {saturation}% {lightness}%)"></i>
        }
      </span>
      "4 m"
    </li>
    <li><i class="swatch wet"></i>"Flooded"</li>
    <li><i class="swatch kept-dry"></i>"Low, but kept dry"</li>
    <li><i class="swatch stone"></i>"Wall"</li>
    <li><i class="swatch sand"></i>"Sandbags"</li>
    <li><i class="ring"></i>"Loose end"</li>
    <li><i class="lozenge"></i>"Caution"</li>
  </ul>
}

pub view ScaleBar(square_width: Int) {
  <g class="scale" transform="translate(30 {map_height - 28.0})">
    <path d="M0-8v8h{10.0 * unit}v-8"/>
    <text x={5.0 * unit} y="-9">{units.distance(10 * square_width)}</text>
  </g>
}
