.swan { display: block; width: 100%; stroke: #2a232040; stroke-width: .6; stroke-linejoin: round }
.facet-lit { fill: color-mix(in srgb, var(--paper), white 60%) }
.facet-plain { fill: var(--paper) }
.facet-shadow { fill: color-mix(in srgb, var(--paper), #453c50 24%) }
.facet-wing { fill: var(--tint, var(--paper)) }
.facet-far_wing { fill: color-mix(in srgb, var(--tint, var(--paper)), #453c50 28%) }
