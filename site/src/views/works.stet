// The buildings, drains, walls and sandbags, as layers of the map.
import ../estimate { Stretch }
import ../geometry { unit }
import ../plan { Building, Drain, Wall }
import ../protection { Status }

pub view BuildingShape(building: Building, status: Status) {
  area = building.area
  (x, y) = (F64(area.west()) * unit, F64(area.north()) * unit)
  width = F64(area.east() - area.west() + 1) * unit
  height = F64(area.south() - area.north() + 1) * unit

  <g class="building" class.matters={building.matters} data-status={status.name}>
    <rect class="shadow" x={x + 3.0} y={y + 4.0} width={width} height={height} rx="4"/>
    <rect class="roof" x={x} y={y} width={width} height={height} rx="4"/>
    <text x={x + width / 2.0} y={y + height / 2.0 + if building.matters { 20.0 } else { 0.0 }}>
      {building.name}
    </text>
    if building.matters {
      <path
        class="sign"
        transform="translate({x + width / 2.0} {y + height / 2.0 - 12.0})"
        d={sign(status)}
      />
    }
  </g>
}

// Color alone doesn't tell everyone a building's status.
table sign(status: Status) -> Str {
  :protected => "M-11 0l8 8 14-16"
  :flooded   => "M-15-6q5-6 10 0t10 0t10 0M-15 6q5-6 10 0t10 0t10 0"
  :unknown   => "M-10 0h20"
}

pub view DrainShape(drain: Drain) {
  (grate, outfall) = (geometry.of_point(drain.grate), geometry.of_point(drain.outfall))

  <g class="drain" class.plugged={drain.is_plugged}>
    <path class="pipe" d={geometry.path_along(drain.span())}/>
    <circle class="mouth" cx={outfall.x} cy={outfall.y} r="7"/>
    <g transform="translate({grate})">
      <circle class="mouth" r="14"/>
      <path
        class="bars"
        d={if drain.is_plugged { "M-5-5l10 10M5-5l-10 10" } else { "M-6-6v12M0-8v16M6-6v12" }}
      />
    </g>
  </g>
}

pub view Walls(walls: [Wall], level: Int) {
  for i, wall in walls key i { <path class="wall" d={geometry.path_along(wall.span)}/> }
  for i, wall in walls key i {
    <path class="coping" class.drowned={wall.top < level} d={geometry.path_along(wall.span)}/>
  }
}

pub view Sandbags(stretches: [Stretch]) {
  for i, stretch in stretches key i {
    <path class="stack" d={geometry.path_along(stretch.place.span)}/>
  }
  for i, stretch in stretches key i {
    <path
      class="bags"
      class.too-tall={stretch.is_too_tall()}
      d={geometry.path_along(stretch.place.span)}
    />
  }
}

pub view StretchLabels(stretches: [Stretch]) {
  for i, stretch in stretches key i {
    <g class="tag" transform="translate({geometry.beside(stretch.place.span, 30.0)})">
      <rect x="-19" y="-12" width="38" height="24" rx="6"/>
      <text>{stretch.place.name()}</text>
    </g>
  }
}
