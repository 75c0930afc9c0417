canvas {
  display: block;
  width: 100%;
  border-radius: 10px;
  background: radial-gradient(ellipse at 50% 55%, #3b3566, #141230 75%);
  animation: lights-on 1.1s ease-out;
}

@keyframes lights-on {
  from { filter: brightness(0.15); }
}

@media (prefers-reduced-motion: reduce) {
  canvas { animation: none; }
}
