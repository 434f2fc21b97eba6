.overlay { pointer-events: none; }

.thread {
  stroke-width: 1.6px;
  stroke-linecap: round;
  vector-effect: non-scaling-stroke;
  transition: opacity 0.15s;
}
.layer-bottom { stroke-dasharray: 1 5; }
.layer-through { stroke-dasharray: 8 6; }
.thread.lit { stroke-width: 3px; }
.thread.faint { opacity: 0.45; }

.selection { fill: none; stroke: #fff; stroke-width: 22; }
.partner { fill: none; stroke: var(--gold); stroke-width: 36; stroke-dasharray: 90 50; }
.blocked { fill: #ff404055; stroke: var(--bad); stroke-width: 22; }

.tether { stroke: #ffffff40; stroke-width: 60; stroke-linecap: round; stroke-dasharray: 1 100; }
.tether.strained { stroke: var(--bad); }

.ghost-part { opacity: 0.9; }
.journey { stroke: #fff; stroke-width: 30; stroke-dasharray: 90 60; }
.destination { fill: #ffffff22; stroke: var(--good); stroke-width: 36; }
