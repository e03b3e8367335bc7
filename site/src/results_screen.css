.podium { display: flex; align-items: center; gap: 1rem }
.podium h3 { font-size: 1.25rem }
.medal { display: grid; flex: none; place-items: center; width: 3.2rem; height: 3.2rem; border-radius: 50%; color: #2b2110; font: 700 1.5rem var(--font-heading); box-shadow: inset 0 0 0 4px #0002 }
.place-1 { background: #f0c75e }
.place-2 { background: #d3d6d9 }
.place-3 { background: #e0a878 }
