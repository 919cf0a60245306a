<style>
  body { font: 17px/1.5 Georgia, serif; color: #222; max-width: 70em; margin: 2em auto; padding: 0 1em; }
  main { display: flex; flex-wrap: wrap; gap: 2em; align-items: flex-start; }
  article { flex: 1 1 24em; }
  figure { margin: 0; max-width: 100%; overflow-x: auto; }
  .notes { white-space: pre-wrap; overflow-wrap: anywhere; }
  .contradiction { border-left: 4px solid #b3261e; padding-left: 1em; }
  h2 { color: #b3261e; font-size: 1em; }
  aside { border-left: 4px solid #8e3a8e; padding-left: 1em; overflow-wrap: anywhere; }
  aside h2 { color: #8e3a8e; }
  small { color: #666; }
  @media print { svg { max-width: 100%; max-height: 95vh; height: auto; } }
</style>
