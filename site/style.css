@import "stet/look";
@import "./styles/tables.css";
@import "./styles/large_text.css";

/* Thresholds

   The page has to fit from 340 pixels wide, at the browser's font sizes from 16 to 24 pixels. So
   choose a query's unit by what it asks.

   - Pixels ask what kind of screen this is. Use them for a rule that makes text smaller, so that
     choosing a larger font size never shrinks it.
   - Ems ask whether the text has room, since they grow with the font size. Use them for a number
     of columns, or for leaving something out. Multiply by 16 for the width at the usual size.
   - A container asks the same of a part whose room depends on what's beside it. There are two:
     `data-table`, in styles/tables.css, and `play-area`, in views/year.css.

   A query can't use a variable, so these are repeated. Change all of a row's places together. A
   `min-` query for the other side of a threshold is one pixel more.

   600px wide     A phone. It's in this sheet, and in most of the views'.
   37.5em wide    The same 600px at the usual font size, for the rules that make room. It's in
                  styles/tables.css, notebook.css, appraisal.css and museum.css.
   740px high     A low laptop, on which the two choices still have to be in sight. It's in
                  year.css, top_bar.css and decision.css.
   480px high     A phone on its side, which has to show a case and the standings at once. It's in
                  museum.css, display_case.css and standings.css.
   560px wide     Enough for that phone to have the standings four across. It's in museum.css and
                  standings.css.

   Any other threshold is explained where it's used. The tests measure at the ones that change a
   table's room, and list them as `edge_widths` in src/tables.tests and test/chromium.py. Those
   also have 768px, where Stet's look changes. */

@palette { color: #c2501f; gray: warm }

:root {
  --radius: 10px;
  --font-size: 0.9375rem;
  --font-sans: "Avenir Next", Avenir, "Segoe UI", "Liberation Sans", system-ui, sans-serif;
  --font-heading: "Cooper Black", "Iowan Old Style", Georgia, "Liberation Serif", serif;

  /* The palette has each color that two sheets share, apart from plain white and shadows. */
  --ink: #38271d;
  --faded-ink: #6e5a49;
  --paper: #f7ecd6;
  --cream: #fffaed;
  --rule: #dcc9a6;
  --faint-rule: #eee0c4;
  --brick: #a93a1c;
  --bad-news: #b3341f;
  --red: #cf4530;
  --orange: #ec8433;
  --yellow: #f5bd3c;
  --green: #86a044;
  --teal: #1f7670;
  --blue: #4a83bd;
  --sky: #b4dde4;
  --pink: #f3a79b;
  --soil: #573a28;
  --gallery: #14302f;
  --gallery-note: #c3d4cf;
  --brass: #e6c478;
  --brass-glow: #e6c47822;
  --buttermilk: #fff3d6;
}

/* A large monitor gets a larger game, and not just wider margins. The year is 88rem wide, which is
   then 1661px. */
@media (min-width: 1700px) and (min-height: 920px) {
  :root { font-size: 118% }
}

body, .page { background: var(--paper); color: var(--ink) }
.page { min-height: 100dvh }
.page.after-hours { background: var(--gallery) }
h1, h2, h3, p { margin: 0 }
h1, h2, h3 { font-family: var(--font-heading); font-weight: 700; letter-spacing: -0.01em }

.page dialog { border: 2px solid var(--ink); border-radius: 16px; background: var(--cream); color: var(--ink) }

.page .big { height: auto; padding: 0.7rem 1.6rem; border: 2px solid var(--ink); border-radius: 14px; box-shadow: 0 3px 0 var(--ink); font-size: 1.15rem; font-weight: 700; white-space: normal }

/* A button's shortcut sits in its corner. */
button > kbd { position: absolute; top: 0.4rem; left: 0.4rem; padding: 0 0.35rem; border: 1px solid; border-radius: 5px; background: none; box-shadow: none; color: inherit; font: 0.75rem/1.4 var(--font-sans); opacity: 0.6 }

@media (hover: none), (max-width: 600px) {
  button > kbd { display: none }
}

/* Every drawing shares one pen and one box of paints. */
.drawing { stroke: var(--ink); stroke-width: 3; stroke-linecap: round; stroke-linejoin: round }
.drawing .fine { stroke-width: 2 }
.drawing .flat { stroke: none }
.drawing .line { fill: none }
.drawing .pale { stroke: var(--cream) }
.drawing .ink { fill: var(--ink) }
.drawing .white { fill: #fff }
.drawing .cream { fill: var(--buttermilk) }
.drawing .red { fill: var(--red) }
.drawing .orange { fill: var(--orange) }
.drawing .yellow { fill: var(--yellow) }
.drawing .green { fill: var(--green) }
.drawing .teal { fill: #34a097 }
.drawing .blue { fill: var(--blue) }
.drawing .sky { fill: var(--sky) }
.drawing .pink { fill: var(--pink) }
.drawing .brown { fill: #ad7140 }
.drawing .tan { fill: #efc797 }
.drawing .steel { fill: #c3cdd1 }
.drawing .slate { fill: #59626e }
.drawing .shirt { fill: var(--seat) }
.drawing .skin { fill: var(--skin) }
.drawing .hair { fill: var(--hair) }
.drawing.old .hair { fill: #d9d6d0 }
.drawing .spectacles { stroke-width: 1.4 }
.drawing .wall { fill: var(--wall) }

.seat-you { --seat: #2f9a90; --wall: var(--buttermilk); --skin: #e6b183; --hair: #8a5328 }
.seat-rosa { --seat: #dd5240; --wall: #fbd9cc; --skin: #d2976a; --hair: #5a2e1c }
.seat-otis { --seat: #eda72c; --wall: #e4ecc4; --skin: #a56c45; --hair: #2f221c }
.seat-mei { --seat: #7873c4; --wall: #dce9f3; --skin: #f3cfa4; --hair: #2c2a33 }

/* Forced colors take backgrounds away, so what's usually told by its color is then solid, striped or hollow. */
@media (forced-colors: active) {
  :root { --stripes: repeating-linear-gradient(135deg, CanvasText 0 2px, Canvas 0 4px); --edge: inset 0 0 0 1px CanvasText }
}

@media (prefers-reduced-motion: reduce) {
  *, ::before, ::after { animation: none !important; transition: none !important }
}
