.ridge { position: absolute; inset: auto 0 0; z-index: -1; width: 100%; height: var(--ridge-height, 12rem); overflow: visible }
.sun { fill: #f2c078 }
.far { fill: #38664f }
.middle { fill: #2b5641 }
.near { fill: #1b3d2d }
.trail { fill: none; stroke: #f6efdd; stroke-width: 2; stroke-dasharray: 1 7; stroke-linecap: round; opacity: .7 }
.flag { fill: #f08a4b }

@media print { .ridge { display: none } }
