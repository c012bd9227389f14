.formula { font-weight: 700; line-height: 1.6 }
.enjoyed, .buried { padding: 0.1em 0.4em; border-radius: 6px; white-space: nowrap }
.enjoyed { background: var(--yellow); color: var(--ink) }
.buried { background: var(--teal); color: #fff }
