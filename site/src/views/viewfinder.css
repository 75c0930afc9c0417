.viewfinder {
  position: relative;
  aspect-ratio: 1.6;
  overflow: hidden;
  border-radius: 10px;
  background: #0f1b7a;
  touch-action: none;
  user-select: none;
}

.picture {
  display: block;
  width: 100%;
  height: 100%;
  cursor: none;
}

@media (forced-colors: active) {
  .picture { cursor: default; }
}
