.scenery {
  position: absolute;
  inset: 0;
  width: 100%;
  height: 100%;
  background: linear-gradient(172deg, #12709a, #0b4570 45%, #082a4d);
}

.far { fill: #082b4c }
.near { fill: #051c35 }
.leaf { fill: #07384c }
.stalk { fill: none; stroke: #07384c; stroke-width: 4 }
.coral { fill: none; stroke: #1c3560; stroke-width: 9; stroke-linecap: round }
