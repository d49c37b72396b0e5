:root { --ink: #1f2a2e; --faint: #566469; --rule: #d5d9d4; --accent: #0b6157; --bar: #4fa899; }
* { box-sizing: border-box; }
body { margin: 0; background: #f5f4ee; color: var(--ink); font: 1rem/1.5 system-ui, sans-serif; }
nav, main, footer { padding: 1rem max(1rem, 50% - 22rem); overflow-wrap: break-word; }
nav { display: flex; flex-wrap: wrap; justify-content: space-between; gap: 0 1rem; background: var(--accent); }
nav a { color: #fff; font-weight: 600; text-decoration: none; }
footer { color: var(--faint); font-size: .875rem; }
h1, h2, caption { font-family: Georgia, serif; line-height: 1.2; }
h2 { margin: 2rem 0 .5rem; font-size: 1.35rem; }
caption { padding: 1rem 0 .5rem; font-size: 1.1rem; font-weight: bold; text-align: left; }
a { color: var(--accent); }
small { display: block; color: var(--faint); font-size: .875rem; font-weight: normal; }
.lead { font-size: 1.2rem; }

table { width: 100%; border-collapse: collapse; background: #fff; }
th, td { padding: .55rem .9rem; border-top: 1px solid var(--rule); vertical-align: top; }
th { width: 100%; font-weight: normal; text-align: left; }
td { font-variant-numeric: tabular-nums; text-align: right; white-space: nowrap; }
tfoot th, tfoot td { border-top: 3px double var(--ink); font-weight: bold; }
.bar { display: block; height: .4rem; margin-top: .3rem; border-radius: .2rem; background: var(--bar); }
.routes { margin: .3rem 0 0; padding-left: 1.1rem; font-size: .875rem; }

.homes { display: grid; grid-template-columns: repeat(auto-fit, minmax(11rem, 1fr)); gap: .75rem; padding: 0; }
.homes li { padding: .75rem .9rem; border: 1px solid var(--rule); background: #fff; list-style: none; }

@media print {
  nav { display: none; }
  body { background: none; }
  .bar { print-color-adjust: exact; }
}
