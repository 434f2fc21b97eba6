/* The picture fills its element exactly, which is what lets a pointer's position be scaled. */
#drawing {
  display: block;
  width: min(100cqw, 100cqh * var(--shape));
  touch-action: none;
  user-select: none;
}

.outline { fill: #0f4632; stroke: #3f8f6c; stroke-width: 20; }
.dots { fill: url(#dots); }

.clear-area { fill: #0003; stroke: #dfeee688; stroke-width: 12; stroke-dasharray: 45 40; }
.hole { fill: var(--bench); stroke: #c9a653; }

.part, .screw { cursor: grab; outline: none; }
.dragging .part, .dragging .screw { cursor: grabbing; }
#drawing .pinned { cursor: not-allowed; }
