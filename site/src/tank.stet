// The picture of the whole model.
import ./design { Band, Bar }
import ./exhibit
import ./pose { tank_height, tank_width }
import ./skeleton
import ./skin { Skin }
import ./water { Water }

pub view Tank() {
  <svg id="tank" viewBox="0 0 {tank_width} {tank_height}" role="group" aria-label="The shark">
    <Water/>
    <Skin now={exhibit.now} opacity={0.45}/>
    <skeleton.Teeth plan={exhibit.jaws.design} now={exhibit.now}/>
    for band in Band.all { <skeleton.Ligament band={band} now={exhibit.now}/> }
    for bar in Bar.all { <skeleton.Cartilage bar={bar} now={exhibit.now}/> }
  </svg>
}
