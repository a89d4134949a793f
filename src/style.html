<style>
body { margin: 0; font: 15px/1.45 system-ui, sans-serif; color: #22201d; background: #fcfbf9; }
header { padding: 0.7rem 1.5rem; background: #3b2f2a; }
header a { color: #fff; font-weight: 600; text-decoration: none; }
main { max-width: 72rem; margin: 0 auto; padding: 0 1.5rem 3rem; }
a { color: #1d5a96; }
table { width: 100%; border-collapse: collapse; font-variant-numeric: tabular-nums; }
th, td { padding: 0.25rem 0.6rem; border-bottom: 1px solid #e4dfd8; text-align: left; }
nav { display: flex; flex-wrap: wrap; gap: 0.3rem 1.2rem; margin: 0.8rem 0; }
form { display: flex; flex-wrap: wrap; align-items: center; gap: 0.5rem 1.2rem; margin: 1rem 0; }
.anomaly { color: #a11a1a; background: #fdeaea; }
tr.timeout { background: #fff1d9; }
tr:target { outline: 2px solid #1d5a96; }
tr[id] td:not(:last-child) { white-space: nowrap; }
code { white-space: pre-wrap; overflow-wrap: anywhere; }
p.anomaly { padding: 0.6rem; }
figure { margin: 1rem 0; }
figcaption span { margin-left: 0.6rem; }
svg { width: 100%; background: #fff; border: 1px solid #e4dfd8; font-size: 12px; }
rect, circle { fill: currentColor; }
rect { shape-rendering: crispEdges; }
.clear { color: transparent; }
.window { color: #c9dcef; }
.resent { color: #f0a22e; }
.alarm { color: #e0303088; }
.sent { color: #1d5a96; }
.passed { color: #23874b; }
.acked { color: #8a3fa8; }
.other { color: #6b655e; }
</style>
