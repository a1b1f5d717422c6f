<style>
  body { font: 16px/1.4 system-ui, sans-serif; color: #222; background: #faf9f6; margin: 1em 2em; }
  h1 { font-size: 1.4em; margin: 0; }
  h2 { font-size: 1.15em; margin: 0.5em 0 0; }
  main { display: flex; flex-wrap: wrap; gap: 2em; justify-content: center; }
  figure { flex: 1 1 20em; max-width: 70vh; margin: 0; text-align: center; }
  .key { display: flex; flex-wrap: wrap; gap: 0.3em 1em; justify-content: center; list-style: none; padding: 0; }
  .key svg { width: 1em; height: 1em; margin-right: 0.3em; vertical-align: -0.15em; outline: 1px solid #999; }
  .warning { background: #fdecea; border-left: 4px solid #c91d25; margin: 1em 0; padding: 0.3em 1em; }
</style>
