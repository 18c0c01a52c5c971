// All that lies under the heaps: the water, the ships and the quay itself.
import ../picture/camera { Camera }
import ../rules/cargo { Cargo }
import ../rules/geometry { Point }
import ../rules/yard { Yard }

// The children are drawn flat on the quay, in metres.
pub view Scenery(camera: Camera, yard: Yard, arriving: [Cargo], children: view()) {
  <svg class="scenery" viewBox={camera.view_box()} aria-hidden="true">
    <defs>
      <pattern id="slabs" width="10" height="10" patternUnits="userSpaceOnUse">
        <path class="joint" d="M0 10V0H10"/>
      </pattern>
      <pattern id="ripples" width="23" height="9" patternUnits="userSpaceOnUse">
        <path class="ripple" d="M1 2q1.5 -1 3 0t3 0M13 6.5q1.5 -1 3 0t3 0"/>
      </pattern>
      <pattern
        id="hatching"
        width="2"
        height="2"
        patternUnits="userSpaceOnUse"
        patternTransform="rotate(-45)"
      >
        <rect class="hatch" width="0.6" height="2"/>
      </pattern>
    </defs>
    <g transform={camera.level()}>
      <rect class="water" x="-500" y="-100" width="1500" height="100"/>
      <rect fill="url(#ripples)" x="-500" y="-100" width="1500" height="100"/>
      <rect class="land" x="-500" y="0" width="1500" height="400"/>
      <Deck yard={yard}/>
      children()
    </g>
    <Ruler camera={camera} yard={yard}/>
    for patch in yard.patches {
      foot = Point { x: F64(patch.diagonal.middle().x), y: F64(patch.diagonal.bounds().bottom) }
      <text class="patch-words" y="-7" transform={camera.pin(foot)}>
        "Max {min(patch.limit, yard.load_limit)} t/m²"
      </text>
    }
    for i, cargo in arriving {
      berth = F64(yard.length) / F64(arriving.size)
      <Ship
        camera={camera}
        cargo={cargo}
        middle={berth * (F64(i) + 0.5)}
        length={min(berth * 0.9, 112.0)}
      />
    }
  </svg>
}

view Deck(yard: Yard) {
  <rect class="deck" width={yard.length} height={yard.width}/>
  <rect fill="url(#slabs)" width={yard.length} height={yard.width}/>
  <rect class="apron" width={yard.length} height={yard.apron}/>
  <path class="apron-line" d="M0 {yard.apron}H{yard.length}"/>
  for patch in yard.patches {
    ground = patch.rectangle()
    <rect
      class="patch"
      fill="url(#hatching)"
      x={ground.left}
      y={ground.top}
      width={ground.right - ground.left}
      height={ground.bottom - ground.top}
    />
  }
  <path class="coping" d="M-500 0H1000"/>
  for x in 5..yard.length by 20 { <circle class="bollard" cx={x} cy="1.3" r="0.55"/> }
}

view Ruler(camera: Camera, yard: Yard) {
  for x in 0..=yard.length by if camera.width > 300.0 { 40 } else { 20 } {
    <text class="ruler" y="16" transform={camera.pin(Point { x: F64(x), y: F64(yard.width) })}>
      "{x} m"
    </text>
  }
  if F64(yard.apron) > camera.width / 40.0 {
    middle = Point { x: F64(yard.length) / 2.0, y: F64(yard.apron) * 0.58 }
    <text class="apron-words" y="3" transform={camera.pin(middle)}>"CRANE APRON"</text>
  }
}

// A ship is drawn 100 units long, round its middle, and then scaled to its berth.
const hull = "M-46 -7H34C42 -7 48 -3 50 0C48 3 42 7 34 7H-46Q-50 7 -50 3V-3Q-50 -7 -46 -7Z"

view Ship(camera: Camera, cargo: Cargo, middle: F64, length: F64) {
  live scale = length / 100.0

  fn level(height: F64) -> Text {
    "{camera.level(height * @scale)} translate({middle} {-1.2 - 7.0 * @scale}) scale({@scale})"
  }

  <g class="ship {cargo.material.name}">
    for plate in 0..8 {
      <path class="hull" class.waterline={plate < 2} d={hull} transform={level(F64(plate) / 2.0)}/>
    }
    <g transform={level(4.0)}>
      <path class="ship-deck" d={hull}/>
      for x in -32..30 by 14 {
        <rect class="hold" x={x} y="-4.6" width="11" height="9.2" rx="0.6"/>
      }
    </g>
    for storey in 0..12 {
      <rect
        class="bridge"
        class.windows={storey == 8 or storey == 9}
        class.roof={storey == 11}
        x="-45"
        y="-5.5"
        width="8"
        height="11"
        rx="0.6"
        transform={level(4.0 + F64(storey) / 2.0)}
      />
    }
    <circle class="hull" cx="-42" r="1.5" transform={level(10.0)}/>
  </g>
}
