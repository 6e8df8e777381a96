.payoff { position: absolute; bottom: 0; left: 0; width: 100%; height: 1.6rem; pointer-events: none }
rect { fill: #3f9c68; opacity: 0.4; shape-rendering: crispEdges }
rect.peak { fill: var(--primary-text); opacity: 1 }
