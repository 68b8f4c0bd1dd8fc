<style>
body { font: 16px/1.45 system-ui, sans-serif; color: #1b1b1b; background: #fff; max-width: 64rem; margin: 0 auto; padding: 1rem 1.5rem; }
nav, footer { color: #555; margin: 1rem 0; }
h2 { border-bottom: 2px solid; margin-top: 2rem; }
table { border-collapse: collapse; width: 100%; margin: .5rem 0 1rem; }
caption { text-align: left; font-weight: bold; padding: .3rem 0; }
th, td { text-align: left; vertical-align: top; padding: .35rem .6rem; border-bottom: 1px solid #ccc; }
th { background: #f0f0f0; }
tr { break-inside: avoid; }
.train, .bus, .closed { padding: 0 .4rem; border-radius: .2rem; white-space: nowrap; }
.train { background: #d9f0dc; }
.bus { background: #ffe2a8; }
.closed { background: #f8c9c9; }
</style>
