// Vehicles on the schematic, as seen from above.
import /site/src/drawing/curve { coordinates, square }
import /site/src/drawing/stock { Car }

pub view Cars(name: Str, cars: [Car]) {
  <g class="cut" data-name={name}>
    <title>{name}</title>
    for i, car in cars key i {
      <g class="car kind-{car.vehicle.kind.name}">
        <g transform={car.pose.transform()}><Body car={car}/></g>
        <text transform="translate({coordinates(car.pose.at)})">"{car.vehicle.number}"</text>
      </g>
    }
  </g>
}

view Body(car: Car) {
  half = max(car.length * square / 2.0 - 0.8, 1.0)

  match car.vehicle.kind {
    :locomotive => <path d="M{-half} -7.5H{half * 0.45}L{half} -2.5V2.5L{half * 0.45} 7.5H{-half}Z"/>
    :tank => <rect x={-half} y="-7" width={2.0 * half} height="14" rx="7"/>
    :hopper => <rect x={-half} y="-7" width={2.0 * half} height="14" rx="3.5"/>
    :van => <rect x={-half} y="-7" width={2.0 * half} height="14" rx="1"/>
    :flat => <rect x={-half} y="-6" width={2.0 * half} height="12"/>
  }
}
