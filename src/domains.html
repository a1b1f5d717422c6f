<style>
  section { border-top: 1px solid #999; margin-top: 2em; padding-top: 1em; }
  section h1 { font-size: 1.25em; overflow-wrap: anywhere; }
  section .nets { display: flex; flex-wrap: wrap; gap: 2em; justify-content: center; }
  section figure { max-width: 50vh; }
  .results { display: inline-block; margin: 0; font-weight: 600; text-align: left; }
  ul.results { list-style: none; padding: 0; }
  .marks svg { width: 1.2em; height: 1.2em; vertical-align: -0.25em; outline: none; }
</style>
