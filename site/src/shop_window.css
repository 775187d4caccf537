.shop-window {
  position: relative;
  aspect-ratio: 6 / 5;
  overflow: hidden;
  border-radius: 14px;
  box-shadow: 0 0 0 1px #d9b36c55, 0 24px 70px #000a;
  container-type: inline-size;
}

canvas {
  display: block;
  width: 100%;
  height: 100%;
}
