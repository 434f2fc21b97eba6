.heat-2 { --heat: #ffd84d38; }
.heat-3 { --heat: #ffb02e70; }
.heat-4 { --heat: #ff7f2490; }
.heat-5 { --heat: #ff4d2ea0; }
.heat-6 { --heat: #ff1f4bb0; }

.shading { pointer-events: none; }
rect { fill: var(--heat); }

.key { display: flex; flex-wrap: wrap; align-items: center; justify-content: center; gap: 0.3rem 0.8rem; }
.scale { display: flex; overflow: hidden; border-radius: 4px; background: #0f4632; }
.swatch { width: 1.7rem; background: var(--heat); font-size: 0.75rem; text-align: center; }
