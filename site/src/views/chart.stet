// The chart of the sea, with its sandbank, whales and buoys.
import ../game
import ../rules/choir { Buoy, letter }
import ../rules/sea
import ./scenery { CliffFace, Sandbank }
import ./water { Water }
import ./whale { WhaleFigure }

pub view Chart() {
  <div class="chart">
    <Water/>
    <svg id="chart" viewBox="0 0 {sea.width} {sea.height}" role="group" aria-label="The sea">
      <Sandbank bank={game.puzzle.limits.bank}/>
      if game.puzzle.scene.cliff is some(cliff) { <CliffFace cliff={cliff}/> }
      for hearing in game.hearings key hearing.whale.name {
        <WhaleFigure
          whale={hearing.whale}
          reaction={hearing.reaction()}
          faces_east={hearing.whale.at.x < game.puzzle.limits.bank.center.x}
        />
      }
      for index, buoy in game.choir.buoys key index { <BuoyMarker index={index} buoy={buoy}/> }
    </svg>
  </div>
}

view BuoyMarker(index: Int, buoy: Buoy) {
  <g
    class="buoy buoy-{index}"
    aria-label="Buoy {letter(index)}"
    role="button"
    tabindex="0"
    transform="translate({buoy.at.x} {buoy.at.y})"
  >
    <circle class="grip" r="17"/>
    <circle class="float" r="10"/>
    <text y="4">{letter(index)}</text>
  </g>
}
