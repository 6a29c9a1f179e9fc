.kettle { display: block; width: 100%; max-width: 28rem; margin-inline: auto; overflow: visible }

.wall, .lip { fill: #9fb0ab }
.lip { fill: #c9d5d1 }
.inside { fill: #0e211a }
.legs, .handles { fill: none; stroke: #74867f; stroke-width: 7; stroke-linecap: round }
.hatch { fill: url(#kettle-hatch); opacity: var(--hatch-opacity, 1); transition: height 0.6s }
.shine { fill: #fff; opacity: 0.07 }

.layer { fill: var(--swatch); transition: y 0.6s, height 0.6s, fill-opacity 0.6s }
.layer.poured { stroke: #0003; stroke-width: 0.5 }
.layer.due, .layer.pouring { fill-opacity: var(--due-opacity, 0.6); stroke: #0e211a }
.layer.pouring { fill-opacity: 1; animation: pouring 1.3s ease-in-out 5 alternate }

@keyframes pouring {
  from { opacity: 0.55 }
  to { opacity: 1 }
}

.mark { color: #a9bdb5 }
.mark.target { color: #fff }
.mark.too-big { color: #ff9c8a }

.mark path {
  fill: none;
  stroke: currentColor;
  stroke-width: 1.5;
  stroke-dasharray: 5 4;
  transition: d 0.6s;
}

.mark text { fill: currentColor }
.name { font-size: 12px }
.weight { font-size: 15px; font-weight: 700 }

@media (prefers-reduced-motion: reduce) {
  .layer, .hatch, .mark path { transition: none }
  .layer.pouring { animation: none }
}
