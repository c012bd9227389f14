.uncounted-note { font-size: 0.8rem; line-height: 1.2; opacity: 0.75 }
