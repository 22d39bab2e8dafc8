.tank {
  position: relative;
  overflow: hidden;
  border-radius: 18px;
  box-shadow: 0 0 0 1px #9fe3ff2e, 0 24px 60px #0008;
}

#water {
  position: relative;
  display: block;
  width: 100%;
  cursor: crosshair;
  touch-action: none;
  user-select: none;
  -webkit-user-select: none;
}

#water.can-grab { cursor: grab }
#water.holding { cursor: grabbing }
#water.won { cursor: default }

.won .markings { opacity: 0; transition: opacity 0.4s 0.2s }
.won .curtains { opacity: 0.35; transition: opacity 0.8s 1.2s }
