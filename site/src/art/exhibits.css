.exhibit { animation: ink-in 0.7s; }
text { fill: var(--ink); stroke: none; font-size: 13px; font-weight: bold; text-anchor: middle; }
.mirrored { fill: #2c3f7a; font-style: italic; }
.gist { color: var(--oxblood); font-size: 32px; }
.gist :global(svg) { width: 32px; height: 32px; }
