@import "stet/look";

@palette { color: #24705a; gray: warm }

/* The page is a picture book, so it stays on cream paper in dark mode too. */
:root {
  color-scheme: light;
  --radius: 10px;
  --font-size: 15px;
  --font-heading: Georgia, "DejaVu Serif", serif;
  --ink: #33291f;
  --paper: #fffdf6;
  --rule: #e4d8bf;
  --go: #24705a;
  --go-tint: #dff0e2;
  --refuse: #b5372b;
  --refuse-tint: #fbe2da;
}

html, body { background: #f8f0de; color: var(--ink); }
main { max-width: 1280px; margin: 0 auto; padding: 0 20px 20px; background: none; color: inherit; }
h1, h2, h3, p { margin: 0; }
h2 { font: 700 1.15rem/1.3 var(--font-heading); }
h3 { font-size: 1rem; }

/* Her name may be a single word that's wider than a phone. */
h2, p, .caption, .name-tag { overflow-wrap: anywhere; }
.name-tag { max-width: 100%; white-space: normal; }

.masthead { display: flex; flex-wrap: wrap; align-items: center; gap: 8px 20px; padding: 12px 0; }
.masthead h1 { margin-right: auto; font-size: 1.6rem; }
[role="tabpanel"] { margin: 0; padding: 0; }
.masthead [role="tablist"] { margin: 0; }
.masthead em { color: var(--refuse); }
.unreadable { margin-bottom: 12px; }

/* This floats, so that it's seen however far down the change was made, and moves no button. */
.unsaved {
  position: fixed;
  inset: auto 16px 16px;
  z-index: 10;
  display: flex;
  align-items: center;
  gap: 14px;
  width: fit-content;
  margin: 0 auto;
  box-shadow: 0 4px 16px #33291f44;
}

.unsaved button { flex: none; }

/* Under the picture, every screen has a wide panel and a narrow one. */
.desk { display: grid; grid-template-columns: minmax(0, 1fr) 420px; gap: 14px; margin-top: 14px; }

.panel {
  display: flex;
  flex-direction: column;
  gap: 12px;
  min-width: 0;
  padding: 16px 18px;
  border: 1px solid var(--rule);
  border-radius: 18px;
  background: var(--paper);
}

.panel > header { display: flex; flex-wrap: wrap; align-items: center; gap: 8px 12px; }
.panel > header > :first-child { margin-right: auto; }
.panel h2:focus { outline: none; }

/* The buttons that end a walk are down here, out of the way of a double click on its start. */
.panel > footer { display: flex; justify-content: center; gap: 8px; margin-top: auto; }

.tag { padding: 2px 9px; border-radius: 99px; font-size: 0.85rem; font-weight: 700; white-space: nowrap; }
.tag.go { background: var(--go-tint); color: var(--go); }
.tag.refuse { background: var(--refuse-tint); color: var(--refuse); }
.outcome-safe_go_ahead { background: var(--go-tint); color: var(--go); }
.outcome-wise_refusal { background: var(--go); color: white; }
.outcome-needless_refusal { background: #f7cf6e; color: #573d00; }
.outcome-missed_hazard { background: var(--refuse); color: white; }

.headline { font: 700 1.55rem/1.25 var(--font-heading); }

.panel.verdict { align-items: center; justify-content: center; padding: 28px; text-align: center; }
.verdict > small:first-child { font: italic 0.95rem var(--font-heading); }

.panel.diploma {
  border: 2px solid #c99a2e;
  background: #fff7dc;
  box-shadow: inset 0 0 0 7px #fff7dc, inset 0 0 0 8px #c99a2e;
}

/* A caption lies over the picture's soil, or under the picture if that's too narrow. */
.caption {
  position: absolute;
  bottom: 10px;
  left: 10px;
  display: grid;
  gap: 2px;
  width: 46%;
  padding: 8px 16px 10px;
  border-radius: 14px;
  background: var(--paper);
}

@media (max-width: 960px) {
  .caption { position: static; width: auto; border-radius: 0; }
  .desk { grid-template-columns: minmax(0, 1fr); }
}

@media (max-width: 700px) {
  .panel { padding: 12px; }
  .headline { font-size: 1.15rem; }
  html { scroll-padding-top: 250px; }
  main { padding-inline: 10px; }
  .masthead { gap: 0 8px; }
  .masthead h1 { font-size: 1.1rem; }
  .masthead [role="tablist"] { order: 1; width: 100%; }
}

@media (max-width: 380px) {
  .masthead [role="tablist"] { justify-content: space-between; gap: 4px; }
}
