.page { max-width: calc(var(--picture-width) + 460px); margin: 0 auto; padding: 0 20px 16px; background: none; }

header { display: flex; flex-wrap: wrap; gap: 4px 20px; align-items: center; min-height: 58px; }
h1 { margin: 0 auto 0 0; font-size: 1.55rem; }

h1 span {
  background: linear-gradient(90deg, #e04553, #f7791a, #ffea70);
  background-clip: text;
  color: transparent;
}

@media (width < 640px) {
  .page { padding: 8px 10px 16px; }
  header { justify-content: center; gap: 0; }
  header :global(nav) { order: 1; }
  h1 { font-size: 1.3rem; }
}
