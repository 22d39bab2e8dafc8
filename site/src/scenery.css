.scenery {
  position: absolute;
  inset: 0;
  width: 100%;
  height: 100%;
  background: linear-gradient(172deg, #086199, #053a72 45%, #04244f);
}

.far { fill: #04244a }
.near { fill: #051c35 }
.leaf { fill: #033449 }
.stalk { fill: none; stroke: #033449; stroke-width: 4 }
.coral { fill: none; stroke: #1c3560; stroke-width: 9; stroke-linecap: round }
