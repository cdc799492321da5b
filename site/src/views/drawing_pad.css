.pad { position: relative; cursor: crosshair; touch-action: none; user-select: none }

.stamp-guide {
  position: absolute;
  inset: 33.33%;
  border: 1px dashed #fff;
  outline: 1px solid #0005;
  pointer-events: none;
}
