<style>
body { max-width: 46rem; margin: 2rem auto; padding: 0 1rem; color: #1c2330; background: white;
  font: 1.05rem/1.5 system-ui, sans-serif; }
header { border-bottom: 3px solid #d4356b; margin-bottom: 1rem; }
header p { margin: 0; color: #566070; }
h1 { margin: 0 0 0.5rem; }
h2 { margin: 2rem 0 0; font-size: 1.2rem; }
h2 code { margin-left: 0.5em; font-weight: normal; color: #566070; }
aside { padding: 0.6rem 0.9rem; background: #fff6dd; border-radius: 6px; }
section { break-inside: avoid; }
section p { margin: 0.6rem 0 0.3rem; }
pre { margin: 0; padding: 0.4em 0; border: 1px solid #c9ced6; border-radius: 6px; background: #f7f8fa;
  font: 0.9rem/1.5 ui-monospace, Consolas, monospace; font-variant-ligatures: none; tab-size: 4;
  white-space: pre-wrap; overflow-wrap: anywhere; print-color-adjust: exact; }

/* Numbers and signs are drawn by the style, so that copying a line takes only its code. */
pre > * { display: inline-block; position: relative; box-sizing: border-box; width: 100%;
  min-height: 1.5em; padding-left: 8ch; vertical-align: top; text-decoration: none; }
pre > *::before { content: attr(data-line); position: absolute; top: 0; left: 0; width: 5ch;
  text-align: right; color: #6b7482; font-weight: normal; }
pre > *::after { position: absolute; top: 0; left: 6ch; font-weight: bold; }
ins { background: #d5f5dd; font-weight: bold; }
ins::after { content: "+"; color: #136c2e; }
del { background: #ffdfe0; }
del::after { content: "−"; color: #b3202c; }
</style>
