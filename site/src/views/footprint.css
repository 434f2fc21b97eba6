.footprint { --body: #0a2a1f; --marking: #171b20; }
.kind-connector { --body: #59636e; }
.kind-resistor { --marking: #22262c; }
.kind-capacitor { --marking: #8a6238; }
.kind-light { --marking: #c23d4d; }
.kind-crystal { --marking: #76828e; }
.kind-button { --body: #3b444d; }

.body { fill: var(--body); stroke: #dfeee6; stroke-width: 12; }
.marking { fill: var(--marking); stroke: #ffffff30; stroke-width: 8; }
.pad { fill: #edc565; }
.pad.unused { fill: #8a8262; }

.on-bottom { --body: #16407acc; --marking: #0f2c56; }
.on-bottom .body { stroke: #9cc8ff; stroke-dasharray: 50 35; }
.on-bottom .pad { fill: #9cc8ff; }

.name-tag {
  fill: #fff;
  stroke: #000a;
  stroke-width: 28;
  stroke-linejoin: round;
  paint-order: stroke;
  font-weight: 700;
  text-anchor: middle;
  dominant-baseline: central;
}

.tack circle { fill: #f4f1e8; }
.tack path { fill: #1c232a; stroke: #1c232a; stroke-width: 14; stroke-linejoin: round; }
