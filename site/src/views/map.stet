import ../editor
import ../geometry { map_height, map_width }
import ../results
import ./landscape { Ground, Water }
import ./works { BuildingShape, DrainShape, Sandbags, Walls }

pub view TownMap() {
  <svg id="map" viewBox="0 0 {map_width} {map_height}" role="img" aria-label="Map">
    <Ground ground={results.ground}/>
    <Water flood={results.outcome.flood} ground={results.ground}/>
    <Walls walls={editor.plan.walls} level={editor.plan.forecast}/>
    <Sandbags stretches={results.estimate.stretches}/>
    for i, building in editor.plan.buildings key i {
      <BuildingShape building={building} status={results.outcome.statuses[i]}/>
    }
    for i, drain in editor.plan.drains key i { <DrainShape drain={drain}/> }
  </svg>
}
