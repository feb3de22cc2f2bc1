.record { display: block; width: 12.5rem; margin-inline: auto; filter: drop-shadow(0 6px 14px #0008) }
.vinyl { fill: #09080b; stroke: #ffffff26; stroke-width: 0.6 }
.wedge { fill: none; stroke: var(--tone); opacity: 0.72; cursor: pointer; transition: stroke 0.3s, opacity 0.2s }
.wedge.selected, .wedge:hover { opacity: 1 }
.groove { fill: none; stroke: #0003; stroke-width: 0.6; pointer-events: none }
.label { fill: #f6efe2 }
text { fill: #1c1820; text-anchor: middle }
.size { font-size: 34px; font-weight: 700 }
.unit { font-size: 10px }
