.swatch, input {
  display: block;
  flex: none;
  width: var(--swatch-width, 2.25rem);
  height: var(--swatch-height, 2.25rem);
  min-height: 0;
  border-radius: var(--swatch-radius, 6px);
  box-shadow: 0 0 0 1px light-dark(#0002, #fff3);
}

input { padding: 0; border: 0; cursor: pointer; overflow: hidden }
input::-webkit-color-swatch-wrapper { padding: 0 }
input::-webkit-color-swatch { border: 0; border-radius: 0 }
input::-moz-color-swatch { border: 0; border-radius: 0 }
