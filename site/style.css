@import "stet/look";

@palette { color: #14587a }

:root {
  --radius: 7px;
  --spacing: 3.6px;
  --land: light-dark(#f5f1e6, #141e28);
  --rail: light-dark(#33414f, #a9b8c6);
  --sleeper: light-dark(#cfc5ae, #35434f);
  --apron: light-dark(#ddd6c4, #2b3743);
  --water: light-dark(#a9d3e0, #16445c);
  --wave: light-dark(#d6edf3, #27627f);
  --route: #f7a823;
  --mark: light-dark(#1f7ae0, #5eb0ff);
  --stop: light-dark(#c0362c, #f0776c);
}

/* A vehicle has the same colors on the schematic, on the card and in the editor. */
.kind-locomotive { --paint: #c0362c; --lettering: #fff }
.kind-van { --paint: #9fc5a2; --lettering: #1c2833 }
.kind-hopper { --paint: #eac56a; --lettering: #1c2833 }
.kind-tank { --paint: #d5dbe1; --lettering: #1c2833 }
.kind-flat { --paint: #cfa47e; --lettering: #1c2833 }

.app { display: flex; flex-direction: column; height: 100dvh }
.app > main { display: flex; flex: 1; min-height: 0 }
.board { display: flex; flex: 1; flex-direction: column; min-width: 0 }

.top {
  display: flex;
  align-items: center;
  gap: 0.4rem;
  padding: 0.55rem 1rem;
  background: #10293b;
  color: #fff;
}

.top h1 {
  display: flex;
  align-items: center;
  gap: 0.6rem;
  margin: 0 auto 0 0;
  font-size: 1.1rem;
}

.top .example { padding-block: 0.3rem }
.top h1 svg { color: #f5b840 }

.side-panel {
  width: 25.5rem;
  padding: 0.3rem 0.9rem 0.9rem;
  overflow-y: auto;
  border-left: 1px solid var(--border);
}

.under-board {
  display: flex;
  flex-wrap: wrap;
  align-items: center;
  gap: 0.4rem 0.9rem;
  min-height: 3.6rem;
  padding: 0.6rem 1rem;
  border-top: 1px solid var(--border);
}

.side-panel [role="tab"] { flex: 1; justify-content: center }
.side-panel .stack { --gap: 0.9rem; margin-top: 0.9rem }
.side-panel td { padding-block: 0.2rem }
input.short { width: 4.2rem; text-align: end }
.hint { color: var(--muted-foreground); font-size: 0.85rem }
.under-board .hint { flex: 1 1 15rem }
label + .hint { margin-top: -0.5rem }

/* On a phone and on paper, the side panel goes under the schematic. */
@media print, (width < 50rem) {
  .app, .app > main { display: block; height: auto }
  .side-panel { width: auto; overflow: visible; border-left: none }
  .top { gap: 0; padding-inline: 0.7rem 0.3rem }
  .top h1 { font-size: 0.85rem; line-height: 1.15 }
  .top button { padding-inline: 0.55rem }
}

@media print {
  .top, .under-board, .side-panel [role="tablist"] { display: none }
  .app { print-color-adjust: exact }
}
