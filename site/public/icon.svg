<svg xmlns="http://www.w3.org/2000/svg" viewBox="0 0 32 32">
  <radialGradient id="heat" cy="0.65" r="0.6">
    <stop stop-color="#ffea70"/>
    <stop offset="0.45" stop-color="#f7791a"/>
    <stop offset="1" stop-color="#621e94"/>
  </radialGradient>
  <path d="M16 2 1 15h4v15h22V15h4z" fill="url(#heat)"/>
</svg>
