/* What the notebook and “Was it worth keeping?” have in common. Their own sheets set the spacing. */

/* A table fits its box, and wraps what it must. Left alone, it keeps 120px for each column and scrolls. */
.page .data-table table { min-width: 0; table-layout: auto }
.page .data-table { container: data-table / inline-size }

.data-table :is(td, th) { border-color: var(--faint-rule) }
.data-table th { background: var(--cream) }
.data-table tr { --row-background: var(--cream) }
.data-table .name { display: flex; align-items: center; line-height: 1; white-space: normal }
.data-table .name .thing { flex: none }

/* On a phone, or with large text, the gaps and the pictures give way to the figures. */
@media (max-width: 37.5em) {
  .page .data-table :is(td, th) { padding-inline: 0.15rem }
  .page .data-table .name { gap: 0.3rem }
  .page .data-table .name .thing { width: 1.5rem }
}

/* With less room still, a row's name has a line to itself, above the other columns. 18rem is just
   under the 293px that the notebook's table has on the smallest phone, at the usual font size. */
@container data-table (max-width: 18rem) {
  .page .data-table tr { display: flex; flex-wrap: wrap }
  .page .data-table tr > * { flex: 1; align-content: center; min-width: 0; height: auto }
  .page .data-table tr > :first-child { flex-basis: 100%; padding-bottom: 0; border-bottom: 0 }
  .page .data-table :is(td, th:first-child) { box-shadow: none }
  .page .data-table th button { flex-wrap: wrap; justify-content: flex-start; height: auto; min-height: 28px }

  /* The widest columns are the notebook's ten marks and the museum's “Passed up”, which may wrap. */
  .page .notebook tr > :nth-child(2) { flex-grow: 1.5 }
  .page .appraisal tr > :nth-child(3) { flex-grow: 1.3 }
  .page .appraisal th span { flex: 1 1 min-content }
}
