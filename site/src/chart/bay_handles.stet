// The handles by which the shore, the shallows and the jetty are moved.
import ../rules/bay { Bay, Shoal }
import ./dragging { Handle }
import ./shapes { outline }

pub view BayHandles(bay: Bay) {
  for index, place in bay.shore key index {
    <Handle piece={:shore(index)} label="Shore point {index + 1}" at={place.vector()}>
      <Node/>
    </Handle>
  }
  for shoal in bay.shoals { <ShoalHandles shoal={shoal}/> }
  <Handle piece={:jetty} label="Jetty" at={bay.jetty.vector()}>
    <circle class="grip" r="24"/><Node/>
  </Handle>
}

view ShoalHandles(shoal: Shoal) {
  live middle = shoal.middle()

  <Handle piece={:shoal(shoal.id)} label="Middle of {shoal.title()}" at={@middle}>
    <path
      class="grip to-scale"
      d={outline(shoal.patch())}
      transform="translate({-@middle.x} {-@middle.y})"
    />
  </Handle>
  for index, corner in shoal.corners key index {
    <Handle
      piece={:shoal_corner(shoal.id, index)}
      label="Corner {index + 1} of {shoal.title()}"
      at={corner.vector()}
    >
      <Node/>
    </Handle>
  }
}

view Node() {
  <circle class="grip" r="12"/>
  <rect class="node" x="-6" y="-6" width="12" height="12" rx="2"/>
}
