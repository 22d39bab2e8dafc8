/* A tint shows through the sea bed. */
.far { fill: #03183a; fill-opacity: 0.3 }
.near { fill: #04142a; fill-opacity: 0.55 }
.leaf { fill: #033449 }
.stalk { fill: none; stroke: #033449; stroke-width: 4 }
.coral { fill: none; stroke: #1c3560; stroke-width: 9; stroke-linecap: round }
