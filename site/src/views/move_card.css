.move-card {
  border: 1px solid var(--border);
  border-top: 5px solid var(--route);
  border-radius: var(--radius);
  background: light-dark(#fffdf6, #1a2530);
  box-shadow: 0 2px 8px #10293b14;
  overflow-wrap: anywhere;
}

header, footer, .arrives, .steps > li { padding: 0.7rem 0.9rem }
h2, h3, p, ol, ul, li { margin: 0 }
ol, ul { padding: 0; list-style: none }
h2 { font-size: 1.2rem }
h3 { font-size: 0.95rem }
header small { letter-spacing: 0.08em; text-transform: uppercase; font-size: 0.7rem }
header small, footer, .room, .afterwards { color: var(--muted-foreground) }
footer, .room, .afterwards { font-size: 0.8rem }
footer, .arrives, .steps > li { border-top: 1px dashed var(--border) }

.arrives > div { display: flex; align-items: center; gap: 0.2rem; margin-top: 0.35rem }
.arrives .warning { display: block; margin-top: 0.6rem }
.order { display: flex; flex-wrap: wrap; gap: 2px }

.order li {
  padding: 0.15rem 0.3rem;
  border-radius: 3px;
  background: var(--paint);
  color: var(--lettering);
  font-size: 0.72rem;
  font-weight: 600;
}

.steps > li { display: grid; grid-template-columns: auto 1fr; gap: 0.65rem; break-inside: avoid }

.steps > .current { background: color-mix(in srgb, var(--route) 12%, transparent) }

.step-number, .hook {
  padding: 0;
  display: grid;
  place-items: center;
  width: 1.5rem;
  height: 1.5rem;
  border-radius: 50%;
  background: var(--route);
  color: #1c2833;
  font-weight: 700;
}

.hook { background: var(--rail); color: var(--land); font-size: 0.8rem }
.afterwards { display: flex; flex-wrap: wrap; align-items: center; gap: 0.2rem 0.4rem; margin-top: 0.3rem }
.settings { margin: 0.25rem 0 }
.settings li { display: flex; align-items: center; gap: 0.35rem }
.print { float: right }

/* A phrase goes to the next line whole, and only breaks if it's longer than a line. */
.phrase { display: inline-block }

@media print {
  .print { display: none }
  .steps > .current { background: none }
  .steps { display: grid; grid-template-columns: 1fr 1fr }
}
